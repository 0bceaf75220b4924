import ../rules/case { Case }
import ../rules/queue { Cause }
import ./words

table tone(cause: Cause) -> Literal {
  :new_claim                => "primary"
  :wrote_again or :reopened => "warning"
  :never_complained         => "found"
}

pub view StatusBadge(case: Case) {
  match case.history.last() {
    none => <span class="badge quiet">"No claim"</span>
    some(:decided(decision)) => {
      <span class="badge" class.success={decision.outcome is :refund(_) | :credit(_)}>
        {words.outcome(decision.outcome)}
      </span>
    }
    some(_) => {
      cause = queue.cause(case)
      <span class="badge {tone(cause)}">{cause.label}</span>
    }
  }
}
