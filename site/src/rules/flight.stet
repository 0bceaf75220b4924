// A flight has one service and many buyers, so what's learned about it applies to all of them.
import json { Json }
import ./case {
  Case, Purchase, gains_only, has_chargeback, has_same_record, is_open, loses_only_withdrawn,
  must_stay, wrote_in,
}
import ./policy { Price, Usd }
import ./service { Outage, Service, Tally, is_advertised, is_lost, minutes_of }
import ./span { Minute, Span }

// `id` tells apart the days on which one `number` flew.
pub data Flight {
  id: Text,
  number: Text,
  origin: Text,
  destination: Text,
  airborne: Span,
  service: Service = Service {},
  cases: List<Case> = [],
}

pub Flight is Json

// `suggested` is for all the time that was lost, and `due` is the part of it that's still owed.
pub data Assessment { minutes: Tally, suggested: Price, due: Usd }

pub type OutageRefusal = outside_flight | nothing_new

pub fn Flight.assess(self, case: Case) -> Assessment {
  claim result.minutes == @service.tally(case.purchase.session)
  claim result.suggested
    == policy.suggest(case.purchase.plan, case.purchase.price, result.minutes.lost)

  // Paying what's due brings the passenger up to the suggestion, and always fits in the price.
  claim if not has_chargeback(case) {
    case.given() + result.due == max(case.given(), result.suggested)
  }

  claim 0 <= result.due <= case.remaining()

  // A passenger who has had the whole price back from their card's issuer is due nothing.
  claim if has_chargeback(case) { result.due == 0 }

  minutes = @service.tally(case.purchase.session)
  suggested = policy.suggest(case.purchase.plan, case.purchase.price, minutes.lost)
  due = if case.is_charged_back() { 0 } else { max(suggested - case.given(), 0) }
  Assessment { minutes, suggested, due }
}

spec fn lost_time(service: Service, case: Case) -> Int {
  minutes_of(case.purchase.session).count(minute => is_lost(service, minute))
}

// This holds across flights, and whatever either passenger has written or been paid.
pub proof fn same_loss_same_suggestion(flight_a: Flight, a: Case, flight_b: Flight, b: Case) {
  spec is_same_purchase =
    a.purchase.plan == b.purchase.plan and a.purchase.price == b.purchase.price
  claim if is_same_purchase and lost_time(flight_a.service, a) == lost_time(flight_b.service, b) {
    flight_a.assess(a).suggested == flight_b.assess(b).suggested
  }
}

// Whether an outage covers a minute that this buyer paid for and was promised.
spec fn is_affected(service: Service, case: Case, down: Span) -> Bool {
  any minute in down.from..down.to {
    case.purchase.session.has(minute) and not is_advertised(service, minute)
  }
}

fn hits(service: Service, down: Span, session: Span) -> Bool {
  claim result == any minute in down.from..down.to {
    session.has(minute) and not is_advertised(service, minute)
  }

  for minute in max(down.from, session.from)..min(down.to, session.to) {
    if service.state_at(minute) != :advertised { return true }
  }

  false
}

// No case comes or goes, and each keeps its payments, any chargeback and the rest of its record.
pub spec fn has_same_records(before: Flight, after: Flight) -> Bool {
  after.cases.size == before.cases.size
    and every i, case in before.cases { has_same_record(case, after.cases[i]) }
}

// Every claim from the flight is open, so is every affected buyer, and the rest are left alone.
pub spec fn is_confirmation(before: Flight, after: Flight, outage: Outage, now: Minute) -> Bool {
  after.service.outages == before.service.outages + [outage]
    and after.service.gaps == before.service.gaps
    and after.cases.size == before.cases.size
    and every i, case in before.cases {
      if wrote_in(case) or is_affected(before.service, case, outage.span) {
        is_open(after.cases[i]) and gains_only(case, after.cases[i], :outage_found(now, outage))
      } else {
        after.cases[i] == case
      }
    }
}

// Adds an outage that the log missed.
pub fn Flight.confirm_outage(edit self, down: Span, cause: Str, now: Minute) {
  // It's taken if it's during the flight, and has a minute that the records call usable.
  spec is_in_flight = (old @airborne).from <= down.from and down.to <= (old @airborne).to
  claim succeeds == (is_in_flight and (old @service).tally(down).usable > 0)
  claim if fails {
    identical(self, old self)
  } else {
    is_confirmation(old self, self, Outage { span: down, source: :confirmed, cause }, now)
  }

  claim has_same_records(old self, self)

  if @airborne.overlap(down) != down { fail OutageRefusal.outside_flight }
  if @service.tally(down).usable == 0 { fail OutageRefusal.nothing_new }

  outage = Outage { span: down, source: :confirmed, cause }
  for edit case in @cases {
    if case.has_complained() or hits(@service, down, case.purchase.session) {
      case.open(:outage_found(now, outage))
    }
  }

  @service.outages.push(outage)
}

// That outage goes, unless it's from the log, and so do the cases that were waiting only for it.
pub spec fn is_withdrawal(before: Flight, after: Flight, outage: Outage) -> Bool {
  on_record = after.service.outages
  on_record == before.service.outages.filter(it => it.source == :logged or it != outage)
    and after.service.gaps == before.service.gaps
    and after.cases.size == before.cases.size
    and every i, case in before.cases {
      is_open(after.cases[i]) == must_stay(case, on_record, lost_time(after.service, case))
        and loses_only_withdrawn(case, after.cases[i], on_record)
    }
}

// Takes back an outage that was confirmed by mistake.
pub fn Flight.withdraw_outage(edit self, outage: Outage) {
  claim is_withdrawal(old self, self, outage)

  // What was paid because of it still counts against the price.
  claim has_same_records(old self, self)

  @service.outages.retain(it => it.source == :logged or it != outage)
  for edit case in @cases {
    case.forget_withdrawn(@service.outages, @service.tally(case.purchase.session).lost)
  }
}

// Adds a line of the aircraft's log. One that arrives late reopens the cases that it costs time.
pub fn Flight.log_outage(edit self, down: Span, cause: Str, now: Minute) {
  outage = Outage { span: down, source: :logged, cause }
  for edit case in @cases {
    shared = down.overlap(case.purchase.session) else continue
    if case.status() != :quiet and @service.tally(shared).usable > 0 {
      case.open(:outage_found(now, outage))
    }
  }

  @service.outages.push(outage)
}

// A buyer who's loaded after an outage was confirmed is queued, just as if they'd been there.
pub fn Flight.add_purchase(edit self, purchase: Purchase, now: Minute) {
  var case = Case(purchase)
  for outage in @service.outages {
    if outage.source == :confirmed and hits(@service, outage.span, purchase.session) {
      case.open(:outage_found(now, outage))
    }
  }

  @cases.push(case)
}

// Returns the other buyers who lost at least one of the minutes that this one lost.
pub fn Flight.fellow_buyers(self, case: Case) -> List<Case> {
  @cases.filter(other => {
    shared = other.purchase.session.overlap(case.purchase.session) else return false
    other.purchase.receipt != case.purchase.receipt and @service.tally(shared).lost > 0
  })
}

// Returns the receipts of those among `cases` who are due something, and whom nobody has looked at.
pub fn Flight.overlooked(self, cases: [Case]) -> List<Text> {
  cases.filter(it => it.status() == :quiet and @assess(it).due > 0).map(it => it.purchase.receipt)
}
