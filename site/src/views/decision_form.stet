// The form in which an agent pays, offers credit or declines.
import ../rules/case { Case, Refusal }
import ../rules/decision { Amount, Decision, Outcome, Reason }
import ../rules/flight { Assessment }
import ../rules/policy { Usd }
import ../state
import ./words

table Choice | label: Str {
  refund     | "Refund"
  credit     | "Credit"
  decline    | "Decline"
  keep       | "No change"
}

pub view DecisionForm(case: Case, assessment: Assessment, starting_reason: Reason?) {
  live reasons = Reason.all.filter(it => it.fits(assessment, case))
  live can_keep = case.can_keep(assessment)

  var choice: Choice = if assessment.due > 0 {
    :refund
  } else if @can_keep {
    :keep
  } else {
    :decline
  }

  var amount = "{assessment.due}"
  var reason = starting_reason
  var note = ""

  live outcome: Outcome? = match @choice {
    :refund => read_amount(@amount).map(it => Outcome.refund(it))
    :credit => read_amount(@amount).map(it => Outcome.credit(it))
    :decline => @reason.map(it => Outcome.decline(it))
    :keep => :unchanged
  }

  live problem = problem_with(case, assessment.minutes.lost, @choice, @outcome, @note)

  fn submit() {
    chosen = copy (@outcome else return)
    if @problem is not none { return }
    state.decide(case, assessment, chosen, @note.trim())

    // That link is there if the case is now decided, whether by this tab or by another.
    Window.focus("next-case")
  }

  <form class="card stack" aria-label="Decision" on.submit={submit()}>
    <div class="row">
      <h2>"Your decision"</h2>
      <div class="segmented end" role="group" aria-label="Kind of decision">
        for option in Choice.all if option != :keep or @can_keep {
          <button
            type="button"
            aria-pressed={@choice == option}
            disabled={case.is_charged_back() and option is :refund | :credit}
            on.click={@choice = option}
          >
            {option.label}
          </button>
        }
      </div>
    </div>
    if case.is_charged_back() { <p class="alert">{explain(case, :charged_back)}</p> }
    match @choice {
      :refund | :credit => <AmountField
        amount={edit @amount}
        due={assessment.due}
        most={case.remaining()}
      />
      :decline => <ReasonField reason={edit @reason} reasons={@reasons}/>
      :keep => <p class="muted">"The earlier decision stands, and nothing more is given."</p>
    }
    if @problem is none and @outcome is some(:credit(entered)) {
      <p class="bonus muted">{words.credit(entered, case.bonus_on(entered))}</p>
    }
    <label>"Note to the passenger" <input value={edit @note}/></label>
    if @problem is some(message) { <p class="danger" role="alert">{message}</p> }
    <button class="primary" disabled={@problem is not none}>
      {button_text(case, @choice, @outcome)}
    </button>
  </form>
}

view AmountField(edit amount: Text, due: Usd, most: Usd) {
  <div class="row amount">
    <label>"Amount in dollars" <input inputmode="decimal" value={edit @amount}/></label>
    if 0 < due < most {
      <button type="button" on.click={@amount = "{due}"}>"Due ${due}"</button>
    }
    if most > 0 {
      <button type="button" on.click={@amount = "{most}"}>"All ${most}"</button>
    }
  </div>
}

view ReasonField(edit reason: Reason?, reasons: [Reason]) {
  <label>
    "Reason"
    <select value={edit @reason}>
      if @reason is none { <option value="">"Choose…"</option> }
      for option in reasons { <option value={option.name}>{option.label}</option> }
    </select>
  </label>
}

fn read_amount(typed: Str) -> Amount? {
  Amount.of(try Usd.read(typed.trim().strip_prefix("$") else typed.trim()))
}

fn problem_with(case: Case, lost: Size, choice: Choice, outcome: Outcome?, note: Str) -> Text? {
  if choice == :decline and outcome is none { return "Choose a reason." }
  chosen = outcome else return explain(case, :over_price)
  explain(case, try case.refusal(Decision { at: 0, outcome: chosen, note, lost }))
}

fn explain(case: Case, refusal: Refusal) -> Text {
  match refusal {
    :charged_back => "The whole price was charged back, so no refund or credit can be given."
    :over_price if case.remaining() == 0 => "The whole price has already been given back."
    :over_price => "Enter from $0.01 to ${case.remaining()}, which is what's left of the price."
    :no_reason => "Give the reason in the note."
    :not_open => "This case isn't in the queue."
    :nothing_to_keep => "There's no earlier decision to keep."
    :still_due(due) => "${due} is still due, so say in the note why it isn't given."
  }
}

fn button_text(case: Case, choice: Choice, outcome: Outcome?) -> Text {
  match outcome {
    some(:refund(amount)) => "Pay ${amount}"
    some(:credit(amount)) => "Offer ${amount + case.bonus_on(amount)} credit"
    some(:unchanged) => "Keep the decision"
    _ if choice == :decline => "Decline and close"
    else => "Enter an amount"
  }
}
