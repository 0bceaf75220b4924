import ../rules/case { Case }
import ../rules/decision { Outcome }
import ../rules/queue { Cause }
import ./words

table tone(cause: Cause) -> Literal {
  :new_claim                => "primary"
  :wrote_again or :reopened => "warning"
  :never_complained         => "found"
}

pub view StatusBadge(case: Case) {
  match case.history.last() {
    none => <span class="badge quiet">"No claim"</span>
    some(:decided(decision)) => {
      <span class="badge" class.success={case.given() > 0}>
        {decided_label(case, decision.outcome)}
      </span>
    }
    some(_) => {
      cause = queue.cause(case)
      <span class="badge {tone(cause)}">{cause.label}</span>
    }
  }
}

// After a top-up, the latest payment alone would look like too little beside the suggestion.
fn decided_label(case: Case, latest: Outcome) -> Text {
  total = case.running_total(latest) else return words.outcome(latest)
  "${total} in all"
}
