// A case is one purchase, with everything that's been said and paid about it. The money is kept
// with the purchase and not with a claim, so that writing in twice can't get anyone paid twice.
import json { Json }
import ./decision { Amount, Decision, Outcome, Reason, is_blank }
import ./flight { Assessment }
import ./policy { Plan, Price, Usd }
import ./service { Outage }
import ./span { Minute, Span }

pub data Purchase {
  receipt: Text,
  passenger: Text,
  seat: Text,
  plan: Plan,
  price: Price,
  session: Span,
}

// A passenger's claim. `reported` is when they say that the internet was down.
pub data Complaint { id: Text, received: Minute, message: Text, reported: Span? = none }

pub type Event =
  | wrote(Complaint)
  | outage_found(at: Minute, outage: Outage)
  | queued_by_agent(at: Minute)
  | decided(Decision)

// A buyer is `quiet` until they write in or are queued.
pub type Status = quiet | open | decided

pub type Refusal =
  | not_open
  | charged_back
  | over_price
  | no_reason
  | nothing_to_keep
  | still_due(Usd)

pub type Case { pub readonly purchase: Purchase, pub readonly history: List<Event> }
  // Refunds and credits together never exceed the price paid.
  claim 0 <= @history.sum(given_by) <= @purchase.price
  // A chargeback stays on record, and nothing is refunded or credited after it. This is a rule
  // about changes, since a saved history may already have such a payment, and still has to be read.
  claim every method {
    if has_chargeback(old self) { has_chargeback(self) and @given() == old @given() }
  }
  // No change takes back anything that a passenger or an agent has done.
  claim every method { keeps_record(old self, self) }

pub Case is Json

// The claims ask these, and not the methods that the code asks, so that one slip can't change both.
pub spec fn is_quiet(case: Case) -> Bool { case.history.size == 0 }

pub spec fn is_open(case: Case) -> Bool {
  case.history.size > 0
    and case.history[case.history.size - 1] is :wrote(_) | :outage_found(_, _) | :queued_by_agent(_)
}

pub spec fn is_decided(case: Case) -> Bool {
  case.history.size > 0 and case.history[case.history.size - 1] is :decided(_)
}

pub spec fn has_status(case: Case, status: Status) -> Bool {
  match status {
    :quiet => is_quiet(case)
    :open => is_open(case)
    :decided => is_decided(case)
  }
}

pub spec fn wrote_in(case: Case) -> Bool {
  any event in case.history { event is :wrote(_) }
}

pub spec fn has_chargeback(case: Case) -> Bool {
  any event in case.history {
    event is :decided(Decision { outcome: :decline(:charged_back), .. })
  }
}

// Whether an outcome turns the passenger down for this reason. "No change" says again what the
// last other decision said.
pub spec fn is_told(case: Case, outcome: Outcome, reason: Reason) -> Bool {
  if outcome != :unchanged { return outcome == :decline(reason) }
  any i, event in case.history {
    event is :decided(said)
      and said.outcome == :decline(reason)
      and every k, later in case.history {
        k <= i or later is not :decided(since) or since.outcome == :unchanged
      }
  }
}

pub spec fn refund_in(event: Event) -> Usd {
  if event is :decided(decision) and decision.outcome is :refund(amount) { amount } else { 0 }
}

pub spec fn credit_in(event: Event) -> Usd {
  if event is :decided(decision) and decision.outcome is :credit(amount) { amount } else { 0 }
}

// The refunds and credits so far, before their bonuses.
pub spec fn paid_for_time(case: Case) -> Usd { case.given() - case.history.sum(bonus_in) }

spec fn bonus_in(event: Event) -> Usd {
  if event is :decided(Decision { bonus: some(bonus), .. }) { bonus } else { 0 }
}

// The passenger has had this much for their lost time, or else has had the whole price back.
pub spec fn is_paid_up(case: Case, suggested: Usd) -> Bool {
  paid_for_time(case) >= suggested or case.given() == case.purchase.price
}

// What people have done: the letters, the decisions, and each time that an agent queued the case.
pub spec fn acts(case: Case) -> [Event] { case.history.filter(is_act) }

spec fn is_act(event: Event) -> Bool { event is not :outage_found(_, _) }

// The purchase and every act are kept, and so is the whole history up to each decision.
pub spec fn keeps_record(before: Case, after: Case) -> Bool {
  after.purchase == before.purchase
    and acts(before).is_prefix_of(acts(after))
    and every i, event in before.history {
      if event is :decided(_) { before.history[..=i].is_prefix_of(after.history) }
    }
}

// Nothing has been decided, paid, charged back or forgotten.
pub spec fn has_same_record(before: Case, after: Case) -> Bool {
  keeps_record(before, after)
    and acts(after) == acts(before)
    and after.given() == before.given()
    and has_chargeback(after) == has_chargeback(before)
}

pub spec fn gains_only(before: Case, after: Case, event: Event) -> Bool {
  after.purchase == before.purchase and after.history == before.history + [event]
}

pub fn Event.time(self) -> Minute {
  match self {
    :wrote(complaint) => complaint.received
    :outage_found(at, _) | :queued_by_agent(at) => at
    :decided(decision) => decision.at
  }
}

fn given_by(event: Event) -> Usd {
  :decided(decision) = event else return 0
  match decision.outcome {
    :refund(amount) | :credit(amount) => amount
    :decline(_) | :unchanged => 0
  }
}

fn bonus_by(event: Event) -> Usd {
  :decided(decision) = event else return 0
  decision.bonus else 0
}

fn is_chargeback(event: Event) -> Bool {
  event is :decided(decision) and decision.outcome == :decline(:charged_back)
}

pub fn Case.new(purchase: Purchase) -> Case { Case { purchase, history: [] } }

pub fn Case.status(self) -> Status {
  claim has_status(self, result)

  latest = @history.last() else return :quiet
  if latest is :decided(_) { :decided } else { :open }
}

// The refunds and credits so far, with their bonuses.
pub fn Case.given(self) -> Usd {
  claim result == @history.sum(event => refund_in(event) + credit_in(event))

  @history.sum(given_by)
}

// Whether the card's issuer has returned the whole price.
pub fn Case.is_charged_back(self) -> Bool {
  claim result == has_chargeback(self)

  @history.any(is_chargeback)
}

// The most that can still be given.
pub fn Case.remaining(self) -> Usd {
  if @is_charged_back() { 0 } else { @purchase.price - @given() }
}

// The part of a suggestion that hasn't been given, and still fits in the price. A bonus isn't
// payment for lost time, though it does use up some of the price.
pub fn Case.short_of(self, suggested: Price) -> Usd {
  claim result == max(min(suggested - paid_for_time(self), @purchase.price - @given()), 0)
  claim never panics

  proof bonuses_are_given(@history)
  given = @given()
  (suggested - (given - @history.sum(bonus_by))).clamp(0, @purchase.price - given)
}

// The part of the suggestion for `lost` minutes that's still owed.
pub fn Case.due(self, lost: Size) -> Usd {
  if @is_charged_back() { return 0 }
  @short_of(policy.suggest(@purchase.plan, @purchase.price, lost))
}

// The bonus that a credit of this amount would earn. It's cut so that the two fit in the price.
pub fn Case.bonus_on(self, amount: Price) -> Price {
  spec quarter = (amount.units + 3) / 4
  spec room = if has_chargeback(self) { 0 } else { (@purchase.price - @given() - amount).units }
  claim result.units == max(min(quarter, room), 0)

  policy.full_bonus(amount).clamp(0, max(@remaining() - amount, 0))
}

// Returns the decision that's recorded for one that was entered, in which a credit has its bonus.
pub fn Case.with_bonus(self, entered: Decision) -> Decision {
  proved require entered.bonus is none
  claim if entered.outcome is :credit(amount) {
    result == Decision { ..entered, outcome: result.outcome, bonus: result.bonus }
      and credit_in(:decided(result)) == amount + @bonus_on(amount)
      and bonus_in(:decided(result)) == @bonus_on(amount)
  } else {
    result == entered
  }

  // A bonus never gets a decision refused, or lets through one that would have been.
  claim @refusal(result) == @refusal(entered)

  :credit(amount) = entered.outcome else return entered
  bonus = Amount.of(@bonus_on(amount)) else return entered
  Decision { ..entered, outcome: :credit(amount + bonus), bonus }
}

pub fn Case.has_complained(self) -> Bool {
  claim result == wrote_in(self)

  @history.any(event => event is :wrote(_))
}

// Returns the history in order of time, whatever order its files were in. Nothing moves past a
// decision, so a letter that was loaded after one still shows as unanswered.
pub fn Case.chronicle(self) -> List<Event> {
  var events = @history, start = 0
  for at, event in @history {
    if event is :decided(_) {
      events[start..at].sort_by(it => it.time())
      start = at + 1
    }
  }

  events[start..].sort_by(it => it.time())
  events
}

pub fn Case.complaints(self) -> List<Complaint> {
  @history.filter_map(event => if event is :wrote(complaint) { some(complaint) } else { none })
}

// The times at which the passenger says that the internet was down.
pub fn Case.reports(self) -> List<Span> { @complaints().filter_map(it => it.reported) }

pub fn Case.decisions(self) -> List<Decision> {
  claim result.map(it => Event.decided(it)) == @history.filter(event => event is :decided(_))

  @history.filter_map(decision_in)
}

fn decision_in(event: Event) -> Decision? {
  if event is :decided(decision) { decision } else { none }
}

// Returns the reason for which this outcome would turn the passenger down, if it would.
pub fn Case.reason_told(self, outcome: Outcome) -> Reason? {
  claim every reason: Reason { (result == reason) == is_told(self, outcome, reason) }

  if outcome is :decline(reason) { return reason }
  if outcome != :unchanged { return none }
  at = try @history.find_last_where(it => it is :decided(said) and said.outcome != :unchanged)
  if @history[at] is :decided(kept) and kept.outcome is :decline(reason) { reason } else { none }
}

// Whether there's an earlier decision for "No change" to keep, and the records still allow it.
pub fn Case.can_keep(self, assessment: Assessment) -> Bool {
  not @decisions().is_empty()
    and (@reason_told(:unchanged) is not some(kept) or kept.fits(assessment, self))
}

// Whether the agent is prompted to give the whole price, as the suggestion falls short of it though
// not one minute was usable.
pub fn Case.may_deserve_whole_price(self, assessment: Assessment) -> Bool {
  assessment.minutes.usable == 0 and assessment.minutes.lost > 0 and assessment.due < @remaining()
}

// Returns the position in the history just after the latest decision.
pub fn Case.wait_start(self) -> Int {
  claim 0 <= result <= @history.size and (result == 0 or @history[result - 1] is :decided(_))
  claim every i in result..@history.size { @history[i] is not :decided(_) }

  @history.find_last_where(event => event is :decided(_)).map(at => at + 1) else 0
}

// Puts the case in the queue, with the event that brought it there.
pub fn Case.open(edit self, why: Event) {
  proved require why is not :decided(_)
  claim is_open(self) and @given() == old @given()
  claim @purchase == old @purchase and @history == old @history + [why]

  @history.push(why)
}

// Returns why a decision can't be made, or none if it can.
pub fn Case.refusal(self, decision: Decision) -> Refusal? {
  if @status() != :open { return :not_open }
  if given_by(:decided(decision)) > @remaining() {
    return if @is_charged_back() { :charged_back } else { :over_price }
  }

  if decision.lacks_reason() { return :no_reason }
  if decision.outcome == :unchanged {
    if @decisions().is_empty() { return :nothing_to_keep }
    due = @due(decision.lost)
    if due > 0 and decision.has_blank_note() { return :still_due(due) }
  }

  none
}

pub fn Case.decide(edit self, decision: Decision) {
  claim if fails {
    identical(self, old self)
  } else {
    @purchase == old @purchase and @history == old @history + [Event.decided(decision)]
  }

  claim succeeds == (old @refusal(decision) is none)

  // A case is decided once each time that it's queued, so a second press pays nothing.
  claim if succeeds { is_open(old self) and is_decided(self) }

  // Declining for that reason records a chargeback, and no other decision does.
  claim if succeeds {
    has_chargeback(self)
      == (has_chargeback(old self) or decision.outcome == :decline(:charged_back))
  }

  // An open case takes any payment that fits in the price, unless it was charged back.
  claim if decision.outcome is :refund(amount) | :credit(amount) {
    succeeds
      == (is_open(old self)
        and not has_chargeback(old self)
        and old @given() + amount <= @purchase.price)
  }

  // A decline needs a reason: one of those listed, or else one that's written in the note.
  claim if decision.outcome is :decline(reason) {
    succeeds == (is_open(old self) and (reason != :other or not is_blank(decision.note)))
  }

  // "No change" needs an earlier decision, and a note too while anything is due.
  claim if decision.outcome == :unchanged {
    suggested = policy.suggest(@purchase.plan, @purchase.price, decision.lost)
    is_settled = has_chargeback(old self) or is_paid_up(old self, suggested)
    succeeds
      == (is_open(old self)
        and (any event in old @history { event is :decided(_) })
        and (is_settled or not is_blank(decision.note)))
  }

  if @refusal(decision) is some(refusal) { fail refusal }
  @history.push(:decided(decision))
}

// Whether nothing has been decided from this position in the history on.
pub spec fn is_pending(case: Case, from: Int) -> Bool {
  every i, event in case.history { i < from or event is not :decided(_) }
}

spec fn is_reason_to_wait(case: Case, event: Event, on_record: [Outage]) -> Bool {
  match event {
    :wrote(_) | :queued_by_agent(_) => true
    :outage_found(_, outage) =>
      on_record.has(outage) and (outage.source == :confirmed or not is_pending(case, 0))
    :decided(_) => false
  }
}

// A case stays in the queue for an unanswered letter, for an agent's request, for an outage that's
// still on record, or because it has lost more than it was last decided on, and for nothing else.
pub spec fn must_stay(case: Case, on_record: [Outage], lost: Int) -> Bool {
  has_reason = any i, event in case.history {
    is_pending(case, i) and is_reason_to_wait(case, event, on_record)
  }

  has_lost_more = any i, event in case.history {
    is_pending(case, i + 1) and event is :decided(latest) and latest.lost < lost
  }

  is_open(case) and (has_reason or has_lost_more)
}

// Nothing is added, and an outage that's on record goes only if its buyer goes back to being quiet.
pub spec fn loses_only_withdrawn(before: Case, after: Case, on_record: [Outage]) -> Bool {
  (every event in after.history { before.history.has(event) }) and every event in before.history {
    if event is :outage_found(_, outage) and on_record.has(outage) {
      after.history.has(event) or is_quiet(after)
    }
  }
}

// Takes the outages that are no longer `on_record` out of the present wait. A case that has no
// other reason to wait then leaves the queue. `lost` is the minutes that it has lost without them.
pub fn Case.forget_withdrawn(edit self, on_record: [Outage], lost: Size) {
  claim has_same_record(old self, self) and loses_only_withdrawn(old self, self, on_record)
  claim is_open(self) == must_stay(old self, on_record, lost)
  claim if @history.last() is some(:decided(latest)) { self == old self or latest.lost >= lost }

  start = @wait_start()
  var reasons = @history[start..].filter(event => still_stands(event, on_record))
  proof acts_still_stand(@history[start..], on_record)
  if start == 0 {
    // The log alone doesn't queue a buyer who never complained.
    if reasons.all(is_from_log) { reasons.clear() }
  } else if reasons.is_empty() and @history[start - 1] is :decided(latest) and latest.lost < lost {
    // The log has the same minutes by now, so the case still needs its second look.
    return
  }

  prove reasons.filter(is_act) == @history[start..].filter(is_act)
  prove @history == @history[..start] + @history[start..]
  proof filter_join(@history[..start], @history[start..], is_act)
  proof filter_join(@history[..start], reasons, is_act)
  proof only_acts_give(@history)
  @history.truncate(start)
  @history.append(reasons)
  proof only_acts_give(@history)
  prove acts(self) == acts(old self)
}

fn still_stands(event: Event, on_record: [Outage]) -> Bool {
  :outage_found(_, outage) = event else return true
  on_record.has(outage)
}

fn is_from_log(event: Event) -> Bool {
  event is :outage_found(_, outage) and outage.source == :logged
}

// The harm: choosing credit never costs a passenger anything, however much lost time turns up
// later. They're due just what a refund would have left due, unless paying it would pass the price.
pub proof fn credit_costs_nothing(case: Case, amount: Amount, refunded: Case, credited: Case) {
  spec refund = Decision { at: 0, outcome: :refund(amount) }
  spec credit = case.with_bonus(Decision { at: 0, outcome: :credit(amount) })
  claim if gains_only(case, refunded, :decided(refund))
      and gains_only(case, credited, :decided(credit)) {
    every lost: Size {
      credited.given() + credited.due(lost) >= refunded.given() + refunded.due(lost)
        and credited.due(lost) == min(refunded.due(lost), credited.remaining())
    }
  }
}

// The price also limits the two amounts that the ledger reports, which are worked out separately.
pub proof fn ledger_stays_within_price(case: Case) {
  claim case.decisions().sum(it => it.outcome.refunded() + it.outcome.credited())
    <= case.purchase.price

  decisions_add_up(case.history)
}

proof fn decisions_add_up(history: [Event]) {
  claim history.filter_map(decision_in).sum(it => it.outcome.refunded() + it.outcome.credited())
    == history.sum(given_by)

  if history.size > 0 { decisions_add_up(history[..history.size - 1]) }
}

proof fn bonuses_are_given(history: [Event]) {
  claim 0 <= history.sum(bonus_by) <= history.sum(given_by)

  if history.size > 0 { bonuses_are_given(history[..history.size - 1]) }
}

proof fn only_acts_give(history: [Event]) {
  claim history.filter(is_act).sum(given_by) == history.sum(given_by)

  if history.size > 0 { only_acts_give(history[..history.size - 1]) }
}

proof fn acts_still_stand(history: [Event], on_record: [Outage]) {
  claim history.filter(event => still_stands(event, on_record)).filter(is_act)
    == history.filter(is_act)

  if history.size > 0 { acts_still_stand(history[..history.size - 1], on_record) }
}
