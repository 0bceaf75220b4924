// The preview of a settlement, in which an agent decides a flight's plain cases together.
import icons { Icon }
import router
import extra/data_table { DataTable, FilterOption, column }
import widgets/toasts
import ../rules/flight { Flight }
import ../rules/settlement { Method, Terms }
import ../rules/triage { Hold, Row, Totals }
import ../state
import ./shell { NotFound, Shell }
import ./words

const fates: List<FilterOption> = [
  FilterOption { value: "pay", label: "To pay" },
  FilterOption { value: "close", label: "To close" },
  FilterOption { value: "leave", label: "Left for you" },
]

// Her choices for each flight, so that looking at a case and coming back doesn't tick it again.
var drafts = Map<Text, Terms>()

// Opens a preview that starts afresh.
pub view SettleLink(flight_id: Text) {
  <a
    class="button"
    href="/flights/{flight_id}/settle"
    on.click={_ = @drafts.swap_remove(flight_id)}
  >
    <Icon name={icons.list_checks}/>"Settle this flight"
  </a>
}

view SettleScreen(id: Text) at "/flights/{id}/settle" in Shell {
  <title>"Settle {id} · Lost Minutes"</title>
  <main class="flow">
    if state.desk.flight(id) is some(flight) {
      <SettlementPreview flight={flight}/>
    } else {
      <NotFound what="flight"/>
    }
  </main>
}

view SettlementPreview(flight: Flight) {
  // The preview doesn't follow another tab, or it could change just as she confirms it.
  var shown = flight
  var terms = @drafts.get(flight.id) else Terms {}

  live rows = triage.rows(@shown)
  live totals = triage.totals(@rows, @terms.unticked, @terms.method)

  task keep_draft {
    restart on @terms

    @drafts[flight.id] = @terms
  }

  task follow_undo {
    restart on state.undo_count

    @shown = flight
  }

  fn refresh() {
    @shown = flight
    Window.focus("settle-title")
  }

  fn confirm() {
    number = state.settle(@shown, Terms { ..@terms, note: @terms.note.trim() }) else return
    toasts.show("Settled as {settlement.name(number)}.", kind: :success)
    router.replace("/flights/{flight.id}")
    Window.focus("flight-title")
  }

  <header>
    <hgroup>
      <h1 id="settle-title" tabindex="-1" autofocus>"Settle {flight.number}"</h1>
      <p>"{words.route(flight)}. Nothing changes until you confirm."</p>
    </hgroup>
    <a class="button" href="/flights/{flight.id}">"Back to the flight"</a>
  </header>
  if @shown != flight {
    <div class="alert warning stale" role="alert">
      <p>"Another tab has changed this flight since this preview was shown."</p>
      <button on.click={refresh()}>"Show a fresh preview"</button>
    </div>
  }
  if @rows.is_empty() {
    <p class="empty">
      "There's nothing to settle. No case is open, and no silent buyer is due money."
    </p>
  } else {
    <TermsForm terms={edit @terms} totals={@totals} on.confirm={confirm()}/>
    <Cases rows={@rows} method={@terms.method} unticked={edit @terms.unticked}/>
  }
}

view TermsForm(edit terms: Terms, totals: Totals, on.confirm) {
  live ticked = totals.paid + totals.closed

  <form class="card stack" aria-label="Settlement" on.submit={if @ticked > 0 { on.confirm() }}>
    <p class="counts" role="status">
      <b>"${totals.amount} in all"</b><span>" {words.counts(totals)}"</span>
    </p>
    if @ticked + totals.unticked == 0 {
      <p>"Every case is left for you, so there's nothing to confirm."</p>
    } else {
      <div class="row fields">
        <div class="segmented" role="group" aria-label="Kind of payment">
          for option in Method.all {
            <button
              type="button"
              aria-pressed={@terms.method == option}
              on.click={@terms.method = option}
            >
              {option.label}
            </button>
          }
        </div>
        <label>"Note for all the replies" <input value={edit @terms.note}/></label>
        <button class="primary" disabled={@ticked == 0}>
          if @ticked == 0 {
            "Tick a case to settle"
          } else {
            "Settle {@ticked.with_noun("case", "cases")}"
          }
        </button>
      </div>
    }
  </form>
}

view Cases(rows: List<Row>, method: Method, edit unticked: Set<Text>) {
  live columns = [
    column("passenger", "Passenger", cell_class: "wrap"),
    column("receipt", "Receipt"),
    column("lost", "Minutes lost"),
    column("due", "Due"),
    column("verdict", "What happens", options: fates, cell_class: "wrap", searchable: false),
  ]

  live table = data_table.table(rows, row => row.receipt, @columns)

  fn tick(receipt: Text, is_ticked: Bool) {
    if is_ticked { _ = @unticked.swap_remove(receipt) } else { _ = @unticked.add(receipt) }
  }

  <DataTable table={@table} label="Cases">
    view cell(row, field) {
      match field {
        "passenger" => <div class="who">
          <input
            type="checkbox"
            aria-label="Settle {row.receipt}, {row.passenger}"
            disabled={row.verdict is :leave(_)}
            checked={row.is_ticked(@unticked)}
            on.change={tick(row.receipt, checked)}
          />
          <a href="/claims/{row.receipt}">{row.passenger}</a>
        </div>
        "due" => "${row.due}"
        "verdict" => <Fate row={row} method={method} is_ticked={row.is_ticked(@unticked)}/>
        else => "{@table.cell_text(row, field)}"
      }
    }
  </DataTable>
}

view Fate(row: Row, method: Method, is_ticked: Bool) {
  <div class="fate">
    match row.verdict {
      :leave(hold) => {
        <span class="badge warning">"Left for you"</span>
        <small>" {explain(hold)}"</small>
      }
      _ if not is_ticked => <span class="badge">"Stays as it is"</span>
      :pay(amount) => {
        <span class="badge success">"To pay"</span>
        if method == :credit { <small>" {words.credit(amount, row.bonus)}"</small> }
      }
      :close => <span class="badge primary">"To close with “No change”"</span>
    }
  </div>
}

fn explain(hold: Hold) -> Text {
  match hold {
    :reopened => "You reopened it."
    :left_short => "Its last decision left money due."
    :disputed =>
      "It reports over {triage.max_disputed_minutes} minutes that the records call usable."
    :whole_price => "No minute was usable, so consider the whole price."
    :needs_answer => "Nothing is due, and it needs an answer from you."
  }
}
