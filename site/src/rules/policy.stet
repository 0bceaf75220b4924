// The plans that are sold, the refund that's suggested for time lost on each, and credit's bonus.
import json { Json }
import ./span { Minute, Span }

pub type Usd = Decimal(2)

// No plan costs anything like this much, so a higher price is a slip in the file.
pub type Price = Usd where 0 <= it <= 10_000, "must be from 0 to 10000"

// A plan that doesn't say how long it `lasts` runs until landing. The same lost time has to get the
// same suggestion on a short flight as on a long one, so such a plan can't be prorated over its
// session. It's prorated over `rated_minutes`, as every plan is.
pub table Plan | title: Str       | lasts: Int? | rated_minutes: Int {
  hour         | "1-hour pass"    | 60          | 60
  three_hours  | "3-hour pass"    | 180         | 180
  flight       | "Flight pass"    | none        | 240
  messaging    | "Messaging pass" | none        | 240
}

pub Plan is Json

// Returns the time that was purchased. A plan that's bought at the gate starts at takeoff.
pub fn Plan.session(self, bought: Minute, airborne: Span) -> Span? {
  claim (result is none) == (bought >= airborne.to)
  claim if result is some(session) {
    session.from == max(bought, airborne.from)
      and session.to == match self {
        :hour => min(session.from + 60, airborne.to)
        :three_hours => min(session.from + 180, airborne.to)
        :flight | :messaging => airborne.to
      }
  }

  from = max(bought, airborne.from)
  to = if @lasts is some(minutes) { min(from + minutes, airborne.to) } else { airborne.to }
  Span.between(from, to)
}

// Returns the lost share of the price, rounded up to a cent. It's given nothing about the passenger
// or the flight, so it can't treat two alike cases differently.
pub fn suggest(plan: Plan, price: Price, lost: Size) -> Price {
  spec rated = match plan {
    :hour => 60
    :three_hours => 180
    :flight | :messaging => 240
  }

  spec exact_share = price.units * min(lost, rated)
  claim (result.units - 1) * rated < exact_share <= result.units * rated

  // It's never more than was paid, and nobody who paid and lost time is offered nothing.
  claim result <= price
  claim (result > 0) == (price > 0 and lost > 0)

  Usd.units((price.units * min(lost, plan.rated_minutes)).ceil_div(plan.rated_minutes))
}

pub proof fn losing_more_never_gets_less(plan: Plan, price: Price, less: Size, more: Size) {
  claim if less <= more { suggest(plan, price, less) <= suggest(plan, price, more) }
}

// Returns a quarter of a credit's amount, rounded up to a cent. The price may leave room for less.
pub fn full_bonus(amount: Price) -> Price {
  claim (result.units - 1) * 4 < amount.units <= result.units * 4

  Usd.units(amount.units.ceil_div(4))
}
