// A flight has one service and many buyers, so what's learned about it applies to all of them.
import json { Json }
import ./case {
  Case, Event, Purchase, gains_only, has_chargeback, has_same_record, is_open, is_quiet,
  keeps_record, loses_only_withdrawn, must_stay, paid_for_time, wrote_in,
}
import ./policy { Price, Usd }
import ./service { Outage, Service, Tally, is_advertised, is_lost, is_usable, minutes_of }
import ./span { Minute, Span }

// `id` tells apart the days on which one `number` flew.
pub data Flight {
  id: Text,
  number: Text,
  origin: Text,
  destination: Text,
  airborne: Span,
  service: Service = Service {},
  cases: List<Case> = [],
}

pub Flight is Json

// `suggested` is for all the time that was lost, and `due` is the part of it that's still owed.
pub data Assessment { minutes: Tally, suggested: Price, due: Usd }

pub type OutageRefusal = outside_flight | nothing_new

pub fn Flight.assess(self, case: Case) -> Assessment {
  claim result.minutes == @service.tally(case.purchase.session)
  claim result.suggested
    == policy.suggest(case.purchase.plan, case.purchase.price, result.minutes.lost)

  // Paying what's due brings the passenger up to the suggestion, not counting any bonus, or else up
  // to the whole price. It always fits in the price.
  claim if not has_chargeback(case) {
    unpaid = max(result.suggested - paid_for_time(case), 0)
    result.due == min(unpaid, case.purchase.price - case.given())
  }

  claim 0 <= result.due <= case.remaining()

  // A passenger who has had the whole price back from their card's issuer is due nothing.
  claim if has_chargeback(case) { result.due == 0 }

  minutes = @service.tally(case.purchase.session)
  suggested = policy.suggest(case.purchase.plan, case.purchase.price, minutes.lost)
  Assessment { minutes, suggested, due: case.due(minutes.lost) }
}

fn hits(service: Service, down: Span, session: Span) -> Bool {
  claim result == is_affected(service, session, down)

  for minute in max(down.from, session.from)..min(down.to, session.to) {
    if service.state_at(minute) != :advertised { return true }
  }

  false
}

// Adds an outage that the log missed.
pub fn Flight.confirm_outage(edit self, down: Span, cause: Str, now: Minute) {
  claim succeeds == can_confirm(old self, down)
  claim if fails {
    identical(self, old self)
  } else {
    is_confirmation(old self, self, Outage { span: down, source: :confirmed, cause }, now)
  }

  claim has_same_records(old self, self)
  claim if is_up_to_date(old self) { is_up_to_date(self) }

  if @airborne.overlap(down) != down { fail OutageRefusal.outside_flight }
  if @service.tally(down).usable == 0 { fail OutageRefusal.nothing_new }

  outage = Outage { span: down, source: :confirmed, cause }
  for edit case in @cases {
    if case.has_complained() or hits(@service, down, case.purchase.session) {
      case.open(:outage_found(now, outage))
    }
  }

  @service.outages.push(outage)
  prove every case in old @cases {
    if not is_affected(old @service, case.purchase.session, down) {
      lost_time(@service, case) <= lost_time(old @service, case)
    }
  } by {
    loses_no_more(old @service, @service, case)
  }
}

// Takes back an outage that was confirmed by mistake.
pub fn Flight.withdraw_outage(edit self, outage: Outage) {
  claim is_withdrawal(old self, self, outage)

  // What was paid because of it still counts against the price.
  claim has_same_records(old self, self)
  claim if is_up_to_date(old self) { is_up_to_date(self) }

  @service.outages.retain(it => it.source == :logged or it != outage)
  prove every case in @cases { lost_time(@service, case) <= lost_time(old @service, case) }

  for edit case in @cases {
    case.forget_withdrawn(@service.outages, @service.tally(case.purchase.session).lost)
  }
}

fn takes_usable_time(service: Service, case: Case, down: Span) -> Bool {
  claim result == costs_time(service, case, down)

  shared = down.overlap(case.purchase.session) else return false
  service.tally(shared).usable > 0
}

// Adds a line of the aircraft's log. One that arrives late reopens the cases that it costs time.
pub fn Flight.log_outage(edit self, down: Span, cause: Str, now: Minute) {
  claim is_logging(old self, self, Outage { span: down, source: :logged, cause }, now)
  claim has_same_records(old self, self)
  claim if is_up_to_date(old self) { is_up_to_date(self) }

  outage = Outage { span: down, source: :logged, cause }
  for edit case in @cases {
    if case.status() != :quiet and takes_usable_time(@service, case, down) {
      case.open(:outage_found(now, outage))
    }
  }

  @service.outages.push(outage)
}

// A buyer who's loaded after an outage was confirmed is queued, just as if they'd been there.
pub fn Flight.add_purchase(edit self, purchase: Purchase, now: Minute) {
  claim is_sale(old self, self, purchase, now)

  var case = Case(purchase)
  for at, outage in @service.outages {
    invariant case.history
      == missed_outages(@service, @service.outages[..at], purchase.session, now)

    if outage.source == :confirmed and hits(@service, outage.span, purchase.session) {
      case.open(:outage_found(now, outage))
    }
  }

  @cases.push(case)
}

pub fn Flight.enqueue(edit self, receipts: [Text], now: Minute) {
  claim is_queueing(old self, self, receipts, now)
  claim every i, case in old @cases { keeps_record(case, @cases[i]) }

  for edit case in @cases {
    if receipts.has(case.purchase.receipt) and case.status() != :open {
      case.open(:queued_by_agent(now))
    }
  }
}

// Returns the other buyers who lost at least one of the minutes that this one lost.
pub fn Flight.fellow_buyers(self, case: Case) -> List<Case> {
  claim result == @cases.filter(other => is_fellow(@service, case.purchase, other.purchase))

  @cases.filter(other => {
    shared = other.purchase.session.overlap(case.purchase.session) else return false
    other.purchase.receipt != case.purchase.receipt and @service.tally(shared).lost > 0
  })
}

// Returns the receipts of those among `cases` who are due something, and whom nobody has looked at.
pub fn Flight.overlooked(self, cases: [Case]) -> List<Text> {
  spec silent =
    cases.filter(it => is_quiet(it) and it.purchase.price > 0 and lost_time(@service, it) > 0)
  claim result == silent.map(it => it.purchase.receipt)

  cases.filter(it => it.status() == :quiet and @assess(it).due > 0).map(it => it.purchase.receipt)
}

// This holds across flights, and whatever either passenger has written or been paid.
pub proof fn same_loss_same_suggestion(flight_a: Flight, a: Case, flight_b: Flight, b: Case) {
  spec is_same_purchase =
    a.purchase.plan == b.purchase.plan and a.purchase.price == b.purchase.price
  claim if is_same_purchase and lost_time(flight_a.service, a) == lost_time(flight_b.service, b) {
    flight_a.assess(a).suggested == flight_b.assess(b).suggested
  }
}

proof fn loses_no_more(before: Service, after: Service, case: Case) {
  require every minute in case.purchase.session.from..case.purchase.session.to {
    if is_lost(after, minute) { is_lost(before, minute) }
  }

  claim lost_time(after, case) <= lost_time(before, case)
}

// The rest are the terms that the claims use.

spec fn lost_time(service: Service, case: Case) -> Int {
  minutes_of(case.purchase.session).count(minute => is_lost(service, minute))
}

// No case is closed on less lost time than the records show.
pub spec fn is_up_to_date(flight: Flight) -> Bool {
  every case in flight.cases {
    if case.history.last() is some(:decided(latest)) {
      latest.lost >= lost_time(flight.service, case)
    }
  }
}

spec fn is_during(span: Span, minute: Int) -> Bool { span.from <= minute < span.to }

// Whether an outage covers a minute that a buyer paid for and was promised.
spec fn is_affected(service: Service, session: Span, down: Span) -> Bool {
  any minute in down.from..down.to {
    is_during(session, minute) and not is_advertised(service, minute)
  }
}

// No case comes or goes, and each keeps its payments, any chargeback and the rest of its record.
pub spec fn has_same_records(before: Flight, after: Flight) -> Bool {
  after.cases.size == before.cases.size
    and every i, case in before.cases { has_same_record(case, after.cases[i]) }
}

// An outage is taken if it's during the flight, and has a minute that the records call usable.
pub spec fn can_confirm(flight: Flight, down: Span) -> Bool {
  flight.airborne.from <= down.from
    and down.to <= flight.airborne.to
    and any minute in down.from..down.to { is_usable(flight.service, minute) }
}

// Every claim from the flight is open, so is every affected buyer, and the rest are left alone.
pub spec fn is_confirmation(before: Flight, after: Flight, outage: Outage, now: Minute) -> Bool {
  after.service.outages == before.service.outages + [outage]
    and after.service.gaps == before.service.gaps
    and after.cases.size == before.cases.size
    and every i, case in before.cases {
      if wrote_in(case) or is_affected(before.service, case.purchase.session, outage.span) {
        is_open(after.cases[i]) and gains_only(case, after.cases[i], :outage_found(now, outage))
      } else {
        after.cases[i] == case
      }
    }
}

// That outage goes, unless it's from the log, and so do the cases that were waiting only for it.
pub spec fn is_withdrawal(before: Flight, after: Flight, outage: Outage) -> Bool {
  on_record = after.service.outages
  on_record == before.service.outages.filter(it => it.source == :logged or it != outage)
    and after.service.gaps == before.service.gaps
    and after.cases.size == before.cases.size
    and every i, case in before.cases {
      is_open(after.cases[i]) == must_stay(case, on_record, lost_time(after.service, case))
        and loses_only_withdrawn(case, after.cases[i], on_record)
    }
}

// Whether an outage takes a minute that this buyer paid for, and that the records called usable.
spec fn costs_time(service: Service, case: Case, down: Span) -> Bool {
  any minute in down.from..down.to {
    is_during(case.purchase.session, minute) and is_usable(service, minute)
  }
}

// A case that the line costs time is open, unless its buyer is quiet. The rest are left alone.
pub spec fn is_logging(before: Flight, after: Flight, outage: Outage, now: Minute) -> Bool {
  after.service.outages == before.service.outages + [outage]
    and after.service.gaps == before.service.gaps
    and after.cases.size == before.cases.size
    and every i, case in before.cases {
      if not is_quiet(case) and costs_time(before.service, case, outage.span) {
        is_open(after.cases[i]) and gains_only(case, after.cases[i], :outage_found(now, outage))
      } else {
        after.cases[i] == case
      }
    }
}

spec fn missed_outages(service: Service, outages: [Outage], session: Span, now: Minute) -> [Event] {
  missed = outages.filter(it => it.source == :confirmed and is_affected(service, session, it.span))
  missed.map(outage => Event.outage_found(now, outage))
}

// One case is added, and its history is just the confirmed outages that affect it.
pub spec fn is_sale(before: Flight, after: Flight, purchase: Purchase, now: Minute) -> Bool {
  added = after.cases.last() else return false
  missed = missed_outages(before.service, before.service.outages, purchase.session, now)
  after.service == before.service
    and after.cases == before.cases + [added]
    and added.purchase == purchase
    and added.history == missed
    and if missed.size > 0 { is_open(added) } else { is_quiet(added) }
}

// These receipts' cases are open. The rest, and those that were open already, are left alone.
pub spec fn is_queueing(before: Flight, after: Flight, receipts: [Text], now: Minute) -> Bool {
  after.cases.size == before.cases.size and every i, case in before.cases {
    if receipts.has(case.purchase.receipt) and not is_open(case) {
      is_open(after.cases[i]) and gains_only(case, after.cases[i], :queued_by_agent(now))
    } else {
      after.cases[i] == case
    }
  }
}

spec fn is_fellow(service: Service, own: Purchase, other: Purchase) -> Bool {
  other.receipt != own.receipt and any minute in own.session.from..own.session.to {
    is_during(other.session, minute) and is_lost(service, minute)
  }
}
