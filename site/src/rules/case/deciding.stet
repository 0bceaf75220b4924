// Which decisions a case takes, and what each tells the passenger.
part of case

pub type Refusal =
  | not_open
  | charged_back
  | over_price
  | no_reason
  | nothing_to_keep
  | still_due(Usd)

// Returns why a decision can't be made, or none if it can.
pub fn Case.refusal(self, decision: Decision) -> Refusal? {
  if @status() != :open { return :not_open }
  if given_by(:decided(decision)) > @remaining() {
    return if @is_charged_back() { :charged_back } else { :over_price }
  }

  if decision.lacks_reason() { return :no_reason }
  if decision.outcome == :unchanged {
    if @decisions().is_empty() { return :nothing_to_keep }
    due = @due(decision.lost)
    if due > 0 and decision.has_blank_note() { return :still_due(due) }
  }

  none
}

pub fn Case.decide(edit self, decision: Decision) {
  claim if fails {
    identical(self, old self)
  } else {
    @purchase == old @purchase and @history == old @history + [Event.decided(decision)]
  }

  claim succeeds == (old @refusal(decision) is none)

  // A case is decided once each time that it's queued, so a second press pays nothing.
  claim if succeeds { is_open(old self) and is_decided(self) }

  // Declining for that reason records a chargeback, and no other decision does.
  claim if succeeds {
    has_chargeback(self)
      == (has_chargeback(old self) or decision.outcome == :decline(:charged_back))
  }

  // An open case takes any payment that fits in the price, unless it was charged back.
  claim if decision.outcome is :refund(amount) | :credit(amount) {
    succeeds
      == (is_open(old self)
        and not has_chargeback(old self)
        and old @given() + amount <= @purchase.price)
  }

  // A decline needs a reason: one of those listed, or else one that's written in the note.
  claim if decision.outcome is :decline(reason) {
    succeeds == (is_open(old self) and (reason != :other or not is_blank(decision.note)))
  }

  // "No change" needs an earlier decision, and a note too while anything is due.
  claim if decision.outcome == :unchanged {
    suggested = policy.suggest(@purchase.plan, @purchase.price, decision.lost)
    is_settled = has_chargeback(old self) or is_paid_up(old self, suggested)
    succeeds
      == (is_open(old self)
        and (any event in old @history { event is :decided(_) })
        and (is_settled or not is_blank(decision.note)))
  }

  if @refusal(decision) is some(refusal) { fail refusal }
  @history.push(:decided(decision))
}

// Returns the reason for which this outcome would turn the passenger down, if it would.
pub fn Case.reason_told(self, outcome: Outcome) -> Reason? {
  claim every reason: Reason { (result == reason) == is_told(self, outcome, reason) }

  if outcome is :decline(reason) { return reason }
  if outcome != :unchanged { return none }
  at = try @history.find_last_where(it => it is :decided(said) and said.outcome != :unchanged)
  if @history[at] is :decided(kept) and kept.outcome is :decline(reason) { reason } else { none }
}

// Whether there's an earlier decision for "No change" to keep, and the records still allow it.
pub fn Case.can_keep(self, assessment: Assessment) -> Bool {
  not @decisions().is_empty()
    and (@reason_told(:unchanged) is not some(kept) or kept.fits(assessment, self))
}

// The rest are the terms that the claims use.

// Whether an outcome turns the passenger down for this reason. "No change" says again what the
// last other decision said.
pub spec fn is_told(case: Case, outcome: Outcome, reason: Reason) -> Bool {
  if outcome != :unchanged { return outcome == :decline(reason) }
  any i, event in case.history {
    event is :decided(said)
      and said.outcome == :decline(reason)
      and every k, later in case.history {
        k <= i or later is not :decided(since) or since.outcome == :unchanged
      }
  }
}
