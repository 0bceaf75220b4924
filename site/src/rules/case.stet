// A case is one purchase, with everything that's been said and paid about it. The money is kept
// with the purchase and not with a claim, so that writing in twice can't get anyone paid twice.
// This file has its history, and the parts in case/ have the rest.
import json { Json }
import ./decision { Amount, Decision, Outcome, Reason, is_blank }
import ./flight { Assessment }
import ./policy { Plan, Price, Usd }
import ./service { Outage }
import ./span { Minute, Span }

part case/money, case/deciding, case/withdrawal

pub data Purchase {
  receipt: Text,
  passenger: Text,
  seat: Text,
  plan: Plan,
  price: Price,
  session: Span,
}

// A passenger's claim, which has another name in the code since `claim` is Stet's own word.
// `reported` is when they say that the internet was down.
pub data Complaint { id: Text, received: Minute, message: Text, reported: Span? = none }

pub type Event =
  | wrote(Complaint)
  | outage_found(at: Minute, outage: Outage)
  | queued_by_agent(at: Minute)
  | decided(Decision)

// A buyer is `quiet` until they write in or are queued.
pub type Status = quiet | open | decided

pub type Case { pub readonly purchase: Purchase, pub readonly history: List<Event> }
  // Refunds and credits together never exceed the price paid.
  claim 0 <= @history.sum(given_by) <= @purchase.price
  // A chargeback stays on record, and nothing is refunded or credited after it. This is a rule
  // about changes, since a saved history may already have such a payment, and still has to be read.
  claim every method {
    if has_chargeback(old self) { has_chargeback(self) and @given() == old @given() }
  }
  // No change takes back anything that a passenger or an agent has done.
  claim every method { keeps_record(old self, self) }

pub Case is Json

pub fn Event.time(self) -> Minute {
  match self {
    :wrote(complaint) => complaint.received
    :outage_found(at, _) | :queued_by_agent(at) => at
    :decided(decision) => decision.at
  }
}

pub fn Case.new(purchase: Purchase) -> Case { Case { purchase, history: [] } }

pub fn Case.status(self) -> Status {
  claim has_status(self, result)

  latest = @history.last() else return :quiet
  if latest is :decided(_) { :decided } else { :open }
}

pub fn Case.has_complained(self) -> Bool {
  claim result == wrote_in(self)

  @history.any(event => event is :wrote(_))
}

// Returns the history in order of time, whatever order its files were in. Nothing moves past a
// decision, so a claim that was loaded after one still shows as unanswered.
pub fn Case.chronicle(self) -> List<Event> {
  var events = @history, start = 0
  for at, event in @history {
    if event is :decided(_) {
      events[start..at].sort_by(it => it.time())
      start = at + 1
    }
  }

  events[start..].sort_by(it => it.time())
  events
}

pub fn Case.complaints(self) -> List<Complaint> {
  @history.filter_map(event => if event is :wrote(complaint) { some(complaint) } else { none })
}

// The times at which the passenger says that the internet was down.
pub fn Case.reports(self) -> List<Span> { @complaints().filter_map(it => it.reported) }

pub fn Case.decisions(self) -> List<Decision> {
  claim result.map(it => Event.decided(it)) == @history.filter(event => event is :decided(_))

  @history.filter_map(decision_in)
}

fn decision_in(event: Event) -> Decision? {
  if event is :decided(decision) { decision } else { none }
}

// Returns the position in the history just after the latest decision.
pub fn Case.wait_start(self) -> Int {
  claim 0 <= result <= @history.size and (result == 0 or @history[result - 1] is :decided(_))
  claim every i in result..@history.size { @history[i] is not :decided(_) }

  @history.find_last_where(event => event is :decided(_)).map(at => at + 1) else 0
}

// Puts the case in the queue, with the event that brought it there.
pub fn Case.open(edit self, why: Event) {
  proved require why is not :decided(_)
  claim is_open(self) and @given() == old @given()
  claim @purchase == old @purchase and @history == old @history + [why]

  @history.push(why)
}

// The rest are the terms that the claims use. The claims ask these, and not the methods that the
// code asks, so that one slip can't change both.

pub spec fn is_quiet(case: Case) -> Bool { case.history.size == 0 }

pub spec fn is_open(case: Case) -> Bool {
  case.history.size > 0
    and case.history[case.history.size - 1] is :wrote(_) | :outage_found(_, _) | :queued_by_agent(_)
}

pub spec fn is_decided(case: Case) -> Bool {
  case.history.size > 0 and case.history[case.history.size - 1] is :decided(_)
}

pub spec fn has_status(case: Case, status: Status) -> Bool {
  match status {
    :quiet => is_quiet(case)
    :open => is_open(case)
    :decided => is_decided(case)
  }
}

pub spec fn wrote_in(case: Case) -> Bool {
  any event in case.history { event is :wrote(_) }
}

// Whether nothing has been decided from this position in the history on.
pub spec fn is_pending(case: Case, from: Int) -> Bool {
  every i, event in case.history { i < from or event is not :decided(_) }
}

// What people have done: each claim that's sent in, each decision, and each time that an agent
// queued the case.
pub spec fn acts(case: Case) -> [Event] { case.history.filter(is_act) }

spec fn is_act(event: Event) -> Bool { event is not :outage_found(_, _) }

// The purchase and every act are kept, and so is the whole history up to each decision.
pub spec fn keeps_record(before: Case, after: Case) -> Bool {
  after.purchase == before.purchase
    and acts(before).is_prefix_of(acts(after))
    and every i, event in before.history {
      if event is :decided(_) { before.history[..=i].is_prefix_of(after.history) }
    }
}

// Nothing has been decided, paid, charged back or forgotten.
pub spec fn has_same_record(before: Case, after: Case) -> Bool {
  keeps_record(before, after)
    and acts(after) == acts(before)
    and after.given() == before.given()
    and has_chargeback(after) == has_chargeback(before)
}

pub spec fn gains_only(before: Case, after: Case, event: Event) -> Bool {
  after.purchase == before.purchase and after.history == before.history + [event]
}
