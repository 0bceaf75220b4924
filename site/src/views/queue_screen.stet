// The list of cases, beside the one that's being worked on.
import icons { Icon }
import router
import text_search
import widgets/tabs
import ../rules/case { Status }
import ../rules/queue { Entry }
import ../state
import ./case_file { CaseFile }
import ./shell { Shell }
import ./status_badge { StatusBadge }

// The case that the first screen shows. It's chosen as that screen appears, so that deciding it
// doesn't slide another passenger's buttons under the pointer.
var first_receipt: Text? = none

live shown_receipt = router.segments().get(1) else @first_receipt

view FirstCase() at "/" in Queue {
  task choose {
    @first_receipt = state.open_cases.first()?.case.purchase.receipt
  }

  <title>"Queue · Lost Minutes"</title>
  <article class="first-case">
    if @first_receipt is some(receipt) and state.desk.locate(receipt) is not none {
      <CaseFile key={receipt} receipt={receipt}/>
    } else {
      <div class="empty">
        <Icon name={icons.inbox}/>
        <h1>
          if state.open_cases.is_empty() { "The queue is clear" } else { "Choose a case" }
        </h1>
        <a href="/files">"Load claims"</a>
      </div>
    }
  </article>
}

view ChosenCase(receipt: Text) at "/claims/{receipt}" in Queue {
  <title>"{receipt} · Lost Minutes"</title>
  <article class="chosen-case">
    <a class="back" href="/"><Icon name={icons.arrow_left}/>"All cases"</a>
    <CaseFile receipt={receipt}/>
  </article>
}

view Queue(children: view()) in Shell {
  <main class="workspace">
    <CaseList/>
    children()
  </main>
}

view CaseList() {
  var status = Status.open
  var search = ""
  live listed = if @status == :open { state.open_cases } else { state.decided_cases }
  live matching = @listed.filter(entry => matches(entry, @search))

  <section class="case-list" aria-label="Cases">
    <tabs.Tabs
      id="cases"
      aria-label="Status"
      items={[Status.open, Status.decided]}
      selected={@status}
      on.select={@status = value}
    >
      view label(tab) {
        if tab == :open {
          "Open ({state.open_cases.size})"
        } else {
          "Decided ({state.decided_cases.size})"
        }
      }
    </tabs.Tabs>
    <input
      type="search"
      aria-label="Search cases"
      placeholder="Passenger, flight or receipt"
      value={edit @search}
    />
    <tabs.Panel id="cases" class="entries">
      for entry in @matching key entry.case.purchase.receipt { <EntryLink entry={entry}/> }
      if @matching.is_empty() {
        <p class="muted">
          if @listed.is_empty() {
            "No cases are {@status.name}."
          } else {
            "No {@status.name} case matches that."
          }
        </p>
      }
    </tabs.Panel>
  </section>
}

fn matches(entry: Entry, search: Str) -> Bool {
  purchase = entry.case.purchase
  text_search.contains(
    "{purchase.passenger} {entry.flight_number} {purchase.receipt}",
    search.trim(),
  )
}

view EntryLink(entry: Entry) {
  purchase = entry.case.purchase

  <a
    class="entry"
    href="/claims/{purchase.receipt}"
    aria-current={if @shown_receipt == purchase.receipt { "true" }}
  >
    <strong>{purchase.passenger}</strong>
    <span class="due number">
      if entry.case.status() == :open { "${entry.assessment.due}" }
    </span>
    <small class="muted">"{entry.flight_number} · {entry.assessment.minutes.lost} min lost"</small>
    <StatusBadge case={entry.case}/>
  </a>
}
