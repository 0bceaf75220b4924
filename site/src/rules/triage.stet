// Sorts a flight's cases into those that a settlement can decide and those that need the agent.
// It's all that a settlement's preview shows.
import fields
import ./case { Case, Event, has_chargeback, is_open, is_paid_up, is_pending, is_quiet, is_told }
import ./decision { Amount, Reason, is_borne_out }
import ./flight { Assessment, Flight }
import ./policy { Usd }
import ./settlement { Method }
import ./service { Service, is_usable, minutes_of }

// A passenger's times are seldom exact, so a report may run this far past the records.
pub const max_disputed_minutes = 10

// Why a case is left for the agent.
pub type Hold = reopened | left_short | disputed | whole_price | needs_answer

pub type Verdict = pay(Amount) | close | leave(Hold)

// `bonus` is what paying it in credit would add.
pub data Row { receipt: Text, passenger: Text, lost: Size, due: Usd, bonus: Usd, verdict: Verdict }
pub Row is fields.Fields

// `unticked` counts the rows that could have been paid or closed, and `amount` is all the payments,
// with any bonuses.
pub data Totals { paid: Int, closed: Int, left: Int, unticked: Int, amount: Usd }

pub fn rows(flight: Flight) -> List<Row> {
  claim result.map(row => row.receipt)
    == flight.cases.filter(case => is_listed(flight, case)).map(case => case.purchase.receipt)

  flight.cases.filter_map(case => row_for(flight, case))
}

// Returns none for a case that a settlement doesn't list.
pub fn row_for(flight: Flight, case: Case) -> Row? {
  claim (result is not none) == is_listed(flight, case)
  claim if result is some(row) {
    (row.receipt, row.passenger) == (case.purchase.receipt, case.purchase.passenger)
      and row.lost == flight.assess(case).minutes.lost
      and row.due == flight.assess(case).due
      and row.bonus == case.bonus_on(row.due)
      and match row.verdict {
        :leave(hold) => first_hold(flight, case) == hold
        :pay(amount) => first_hold(flight, case) is none and amount == row.due
        :close => first_hold(flight, case) is none and row.due == 0
      }
  }

  assessment = flight.assess(case)
  status = case.status()
  if status == :decided or (status == :quiet and assessment.due == 0) { return none }

  verdict: Verdict = match hold_on(flight.service, case, assessment) {
    some(hold) => :leave(hold)
    none if assessment.due > 0 => :pay(assessment.due)
    none => :close
  }

  Row {
    receipt: case.purchase.receipt,
    passenger: case.purchase.passenger,
    lost: assessment.minutes.lost,
    due: assessment.due,
    bonus: case.bonus_on(assessment.due),
    verdict,
  }
}

fn hold_on(service: Service, case: Case, assessment: Assessment) -> Hold? {
  start = case.wait_start()
  waiting = case.history[start..]
  if start > 0 and case.history[start - 1] is :decided(latest) {
    if waiting.any(it => it is :queued_by_agent(_)) { return :reopened }
    if case.due(latest.lost) > 0 { return :left_short }
  }

  if disputed_minutes(service, case) > max_disputed_minutes { return :disputed }
  if case.may_deserve_whole_price(assessment) { return :whole_price }
  if assessment.due > 0 { return none }
  if waiting.any(it => it is :wrote(_)) or not case.can_keep(assessment) { return :needs_answer }
  none
}

// Counts the minutes of the session that the records call usable, and an unanswered claim doesn't.
fn disputed_minutes(service: Service, case: Case) -> Int {
  claim result == minutes_of(case.purchase.session).count(it => is_disputed(service, case, it))

  waiting = case.history[case.wait_start()..]
  var count = 0
  for minute in case.purchase.session.from..case.purchase.session.to {
    if waiting.any(it => reports(it, minute)) and service.state_at(minute) == :usable { count += 1 }
  }

  count
}

fn reports(event: Event, minute: Int) -> Bool {
  event is :wrote(complaint) and complaint.reported is some(down) and down.has(minute)
}

// Every row starts ticked, but for those that are left, which can't be.
pub fn Row.is_ticked(self, unticked: Set<Text>) -> Bool {
  @verdict is not :leave(_) and not unticked.has(@receipt)
}

fn Row.amount(self, method: Method) -> Usd {
  if method == :credit { @due + @bonus } else { @due }
}

pub fn totals(listed: [Row], unticked: Set<Text>, method: Method) -> Totals {
  Totals {
    paid: listed.count(row => row.is_ticked(unticked) and row.verdict is :pay(_)),
    closed: listed.count(row => row.is_ticked(unticked) and row.verdict == :close),
    left: listed.count(row => row.verdict is :leave(_)),
    unticked: listed.count(row => row.verdict is not :leave(_) and unticked.has(row.receipt)),
    amount: listed.sum(row => if row.is_ticked(unticked) { row.amount(method) } else { 0 }),
  }
}

// The preview makes these same two calls, and keeps the rows between ticks.
pub fn totals_of(flight: Flight, unticked: Set<Text>, method: Method) -> Totals {
  claim is_summary(result, flight, unticked, method)

  proof rows_add_up(flight, flight.cases, unticked, method)
  totals(rows(flight), unticked, method)
}

// Adding up a flight's rows comes to the same as adding up its cases.
proof fn rows_add_up(flight: Flight, cases: [Case], unticked: Set<Text>, method: Method) {
  spec listed = cases.filter_map(case => row_for(flight, case))
  claim listed.count(row => row.is_ticked(unticked) and row.verdict is :pay(_))
    == cases.count(it => is_ticked(flight, it, unticked) and flight.assess(it).due > 0)
  claim listed.count(row => row.is_ticked(unticked) and row.verdict == :close)
    == cases.count(it => is_ticked(flight, it, unticked) and flight.assess(it).due == 0)
  claim listed.count(row => row.verdict is :leave(_)) == cases.count(it => is_left(flight, it))
  claim listed.sum(row => if row.is_ticked(unticked) { row.amount(method) } else { 0 })
    == cases.sum(it => payment(flight, it, unticked, method))

  if cases.size > 0 {
    rows_add_up(flight, cases[..cases.size - 1], unticked, method)
  }
}

// The rest are the terms that the claims use.

spec fn is_listed(flight: Flight, case: Case) -> Bool {
  is_open(case) or (is_quiet(case) and flight.assess(case).due > 0)
}

pub spec fn is_ticked(flight: Flight, case: Case, unticked: Set<Text>) -> Bool {
  is_listed(flight, case)
    and first_hold(flight, case) is none
    and not unticked.has(case.purchase.receipt)
}

spec fn is_left(flight: Flight, case: Case) -> Bool {
  is_listed(flight, case) and first_hold(flight, case) is not none
}

pub spec fn is_summary(sums: Totals, flight: Flight, unticked: Set<Text>, method: Method) -> Bool {
  cases = flight.cases
  sums.paid == cases.count(it => is_ticked(flight, it, unticked) and flight.assess(it).due > 0)
    and sums.closed
      == cases.count(it => is_ticked(flight, it, unticked) and flight.assess(it).due == 0)
    and sums.left == cases.count(it => is_left(flight, it))
    and sums.amount == cases.sum(it => payment(flight, it, unticked, method))
}

pub spec fn payment(flight: Flight, case: Case, unticked: Set<Text>, method: Method) -> Usd {
  if not is_ticked(flight, case, unticked) { return 0 }
  due = flight.assess(case).due
  if method == :credit { due + case.bonus_on(due) } else { due }
}

spec fn first_hold(flight: Flight, case: Case) -> Hold? {
  assessment = flight.assess(case)
  minutes = assessment.minutes
  if was_reopened_by_agent(case) { return :reopened }
  if was_left_short(case) { return :left_short }
  if minutes_of(case.purchase.session).count(it => is_disputed(flight.service, case, it)) > 10 {
    return :disputed
  }

  is_short_of_price =
    not has_chargeback(case) and case.given() + assessment.due < case.purchase.price
  if minutes.usable == 0 and minutes.lost > 0 and is_short_of_price { return :whole_price }
  if assessment.due == 0 and (awaits_answer(case) or not takes_no_change(case, assessment)) {
    return :needs_answer
  }

  none
}

spec fn was_reopened_by_agent(case: Case) -> Bool {
  not is_pending(case, 0)
    and any i, event in case.history { is_pending(case, i) and event is :queued_by_agent(_) }
}

spec fn was_left_short(case: Case) -> Bool {
  not has_chargeback(case) and any i, event in case.history {
    is_pending(case, i + 1)
      and event is :decided(latest)
      and not is_paid_up(case, policy.suggest(case.purchase.plan, case.purchase.price, latest.lost))
  }
}

spec fn is_disputed(service: Service, case: Case, minute: Int) -> Bool {
  is_usable(service, minute) and any i, event in case.history {
    is_pending(case, i)
      and event is :wrote(complaint)
      and complaint.reported is some(down)
      and down.from <= minute < down.to
  }
}

pub spec fn awaits_answer(case: Case) -> Bool {
  any i, event in case.history { is_pending(case, i) and event is :wrote(_) }
}

spec fn takes_no_change(case: Case, assessment: Assessment) -> Bool {
  not is_pending(case, 0) and every reason: Reason {
    if is_told(case, :unchanged, reason) { is_borne_out(reason, assessment, case) }
  }
}
