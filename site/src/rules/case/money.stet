// What a case has been given, what it's still due, and the bonus that a credit earns.
part of case

// The refunds and credits so far, with their bonuses.
pub fn Case.given(self) -> Usd {
  claim result == @history.sum(event => refund_in(event) + credit_in(event))

  @history.sum(given_by)
}

// Returns the total to tell the passenger beside their `latest` outcome. There's none if that's all
// that they've had, or after a chargeback, which a total of our own payments would leave out.
pub fn Case.running_total(self, latest: Outcome) -> Usd? {
  if @is_charged_back() or @given() == latest.given() { none } else { @given() }
}

// Whether the card's issuer has returned the whole price.
pub fn Case.is_charged_back(self) -> Bool {
  claim result == has_chargeback(self)

  @history.any(is_chargeback)
}

// The most that can still be given.
pub fn Case.remaining(self) -> Usd {
  if @is_charged_back() { 0 } else { @purchase.price - @given() }
}

// The part of a suggestion that hasn't been given, and still fits in the price. A bonus isn't
// payment for lost time, though it does use up some of the price.
pub fn Case.short_of(self, suggested: Price) -> Usd {
  claim result == max(min(suggested - paid_for_time(self), @purchase.price - @given()), 0)
  claim never panics

  proof bonuses_are_given(@history)
  given = @given()
  (suggested - (given - @history.sum(bonus_by))).clamp(0, @purchase.price - given)
}

// The part of the suggestion for `lost` minutes that's still owed.
pub fn Case.due(self, lost: Size) -> Usd {
  if @is_charged_back() { return 0 }
  @short_of(policy.suggest(@purchase.plan, @purchase.price, lost))
}

// Whether the agent is prompted to give the whole price, as the suggestion falls short of it though
// not one minute was usable.
pub fn Case.may_deserve_whole_price(self, assessment: Assessment) -> Bool {
  assessment.minutes.usable == 0 and assessment.minutes.lost > 0 and assessment.due < @remaining()
}

// The bonus that a credit of this amount would earn. It's cut so that the two fit in the price.
pub fn Case.bonus_on(self, amount: Price) -> Price {
  spec quarter = (amount.units + 3) / 4
  spec room = if has_chargeback(self) { 0 } else { (@purchase.price - @given() - amount).units }
  claim result.units == max(min(quarter, room), 0)

  policy.full_bonus(amount).clamp(0, max(@remaining() - amount, 0))
}

// Returns the decision that's recorded for one that was entered, in which a credit has its bonus.
pub fn Case.with_bonus(self, entered: Decision) -> Decision {
  proved require entered.bonus is none
  claim if entered.outcome is :credit(amount) {
    result == Decision { ..entered, outcome: result.outcome, bonus: result.bonus }
      and credit_in(:decided(result)) == amount + @bonus_on(amount)
      and bonus_in(:decided(result)) == @bonus_on(amount)
  } else {
    result == entered
  }

  // A bonus never gets a decision refused, or lets through one that would have been.
  claim @refusal(result) == @refusal(entered)

  :credit(amount) = entered.outcome else return entered
  bonus = Amount.of(@bonus_on(amount)) else return entered
  Decision { ..entered, outcome: :credit(amount + bonus), bonus }
}

// A saved case is checked with this as it's read, so a change to it is a change to what's saved.
fn given_by(event: Event) -> Usd {
  :decided(decision) = event else return 0
  match decision.outcome {
    :refund(amount) | :credit(amount) => amount
    :decline(_) | :unchanged => 0
  }
}

fn bonus_by(event: Event) -> Usd {
  :decided(decision) = event else return 0
  decision.bonus else 0
}

fn is_chargeback(event: Event) -> Bool {
  event is :decided(decision) and decision.outcome == :decline(:charged_back)
}

// The harm: choosing credit never costs a passenger anything, however much lost time turns up
// later. They're due just what a refund would have left due, unless paying it would pass the price.
pub proof fn credit_costs_nothing(case: Case, amount: Amount, refunded: Case, credited: Case) {
  spec refund = Decision { at: 0, outcome: :refund(amount) }
  spec credit = case.with_bonus(Decision { at: 0, outcome: :credit(amount) })
  claim if gains_only(case, refunded, :decided(refund))
      and gains_only(case, credited, :decided(credit)) {
    every lost: Size {
      credited.given() + credited.due(lost) >= refunded.given() + refunded.due(lost)
        and credited.due(lost) == min(refunded.due(lost), credited.remaining())
    }
  }
}

// The price also limits the two amounts that the ledger reports, which are worked out separately.
pub proof fn ledger_stays_within_price(case: Case) {
  claim case.decisions().sum(it => it.outcome.refunded() + it.outcome.credited())
    <= case.purchase.price

  decisions_add_up(case.history)
}

proof fn decisions_add_up(history: [Event]) {
  claim history.filter_map(decision_in).sum(it => it.outcome.refunded() + it.outcome.credited())
    == history.sum(given_by)

  if history.size > 0 { decisions_add_up(history[..history.size - 1]) }
}

proof fn bonuses_are_given(history: [Event]) {
  claim 0 <= history.sum(bonus_by) <= history.sum(given_by)

  if history.size > 0 { bonuses_are_given(history[..history.size - 1]) }
}

// The rest are the terms that the claims use.

pub spec fn has_chargeback(case: Case) -> Bool {
  any event in case.history {
    event is :decided(Decision { outcome: :decline(:charged_back), .. })
  }
}

pub spec fn refund_in(event: Event) -> Usd {
  if event is :decided(decision) and decision.outcome is :refund(amount) { amount } else { 0 }
}

pub spec fn credit_in(event: Event) -> Usd {
  if event is :decided(decision) and decision.outcome is :credit(amount) { amount } else { 0 }
}

spec fn bonus_in(event: Event) -> Usd {
  if event is :decided(Decision { bonus: some(bonus), .. }) { bonus } else { 0 }
}

// The refunds and credits so far, before their bonuses.
pub spec fn paid_for_time(case: Case) -> Usd { case.given() - case.history.sum(bonus_in) }

// The passenger has had this much for their lost time, or else has had the whole price back.
pub spec fn is_paid_up(case: Case, suggested: Usd) -> Bool {
  paid_for_time(case) >= suggested or case.given() == case.purchase.price
}
