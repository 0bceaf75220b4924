// What an agent can decide about a case.
import unicode
import ./case { Case, is_paid_up }
import ./flight { Assessment, Flight }
import ./policy { Price, Usd }
import ./service { is_advertised }
import ./span { Minute }

pub table Reason | label: Str {
  already_repaid | "Already repaid"
  advertised_gap | "Advertised coverage gap"
  no_outage      | "No outage during the session"
  slow           | "Slow, but connected"
  charged_back   | "Already charged back"
  other          | "Another reason"
}

pub type Amount = Price where it > 0

// `unchanged` closes a reopened case, and lets the earlier decision stand.
pub type Outcome = refund(Amount) | credit(Amount) | decline(Reason) | unchanged

// `lost` is how many minutes were known to be lost when the decision was made. `settlement` is the
// number of the one that made it, and is none if it was made by hand. A credit's outcome has the
// whole credit, and `bonus` is the part of it that's a thank-you.
pub data Decision {
  at: Minute,
  outcome: Outcome,
  note: Text = "",
  lost: Size = 0,
  settlement: Int? = none,
  bonus: Amount? = none,
} where bonus is not some(part) or (outcome is :credit(whole) and part < whole)

pub fn Outcome.title(self) -> Text {
  match self {
    :refund(_) => "Refunded"
    :credit(_) => "Credited"
    :decline(_) => "Declined"
    :unchanged => "Decision kept"
  }
}

pub fn Outcome.refunded(self) -> Usd {
  if self is :refund(amount) { amount } else { 0 }
}

pub fn Outcome.credited(self) -> Usd {
  if self is :credit(amount) { amount } else { 0 }
}

// What it gives the passenger, whether as a refund or as credit.
pub fn Outcome.given(self) -> Usd { @refunded() + @credited() }

// Returns the reason, if there is one, and then the note.
pub fn Decision.grounds(self) -> Text {
  if @outcome is :decline(reason) and reason != :other {
    "{reason.label}. {@note}".trim()
  } else {
    @note
  }
}

pub fn Decision.lacks_reason(self) -> Bool {
  claim result == (@outcome == :decline(:other) and is_blank(@note))

  @outcome == :decline(:other) and @has_blank_note()
}

pub fn Decision.has_blank_note(self) -> Bool {
  @note.chars.all(c => c.is_space() or unicode.is_default_ignorable(c))
}

// Whether the records allow this reason, so that a passenger isn't told something untrue.
pub fn Reason.fits(self, assessment: Assessment, case: Case) -> Bool {
  claim result == is_borne_out(self, assessment, case)

  minutes = assessment.minutes
  match self {
    :already_repaid => assessment.suggested > 0 and case.short_of(assessment.suggested) == 0
    :advertised_gap => minutes.lost == 0 and minutes.advertised > 0
    :no_outage | :slow => minutes.lost == 0 and minutes.usable > 0
    :charged_back | :other => true
  }
}

// Returns the reason that a decline starts on, if the records show one. Only the agent can know of
// the others, so she has to pick them.
pub fn Reason.from_records(flight: Flight, case: Case) -> Reason? {
  spec minutes = flight.assess(case).minutes
  spec suggested = flight.assess(case).suggested
  spec is_repaid = suggested > 0 and is_paid_up(case, suggested)
  spec is_gap = minutes.lost == 0 and minutes.advertised > 0
  claim match result {
    some(:already_repaid) => is_repaid
    some(:advertised_gap) => is_gap
    some(:no_outage) => minutes.lost == 0 and minutes.advertised == 0
    some(:slow | :charged_back | :other) => false
    none => not is_repaid and (minutes.lost > 0 or (is_gap and reported_outside_gaps(flight, case)))
  }

  // Nobody who wrote about another time is told by default that it was a gap.
  claim if reported_outside_gaps(flight, case) { result != :advertised_gap }

  assessment = flight.assess(case)
  shown = [Reason.already_repaid, :advertised_gap, :no_outage]
  reason = try shown.first_where(it => it.fits(assessment, case))
  if reason == :advertised_gap and not case.reports().all(it => flight.service.is_all_gap(it)) {
    return none
  }

  reason
}

// The rest are the terms that the claims use.

// The ignorable characters, such as a zero-width space, can't be seen either.
pub spec fn is_blank(note: Str) -> Bool {
  every c in note.chars { c.is_space() or unicode.is_default_ignorable(c) }
}

// The passenger gets some money, or else is told why not.
pub spec fn gives_or_explains(outcome: Outcome, note: Str) -> Bool {
  match outcome {
    :refund(amount) | :credit(amount) => amount > 0
    :decline(reason) => reason != :other or not is_blank(note)
    :unchanged => not is_blank(note)
  }
}

// Nobody who lost time is told that they didn't, and nobody who's owed is told that they've been
// repaid.
pub spec fn is_borne_out(reason: Reason, assessment: Assessment, case: Case) -> Bool {
  if assessment.minutes.lost > 0 and reason is :advertised_gap | :no_outage | :slow { return false }
  match reason {
    :already_repaid => assessment.suggested > 0 and is_paid_up(case, assessment.suggested)
    :advertised_gap => assessment.minutes.advertised > 0
    :no_outage | :slow => assessment.minutes.usable > 0
    :charged_back | :other => true
  }
}

// Whether any of the passenger's claims reports a minute that's in none of the flight's gaps.
spec fn reported_outside_gaps(flight: Flight, case: Case) -> Bool {
  any event in case.history {
    event is :wrote(complaint)
      and complaint.reported is some(down)
      and any minute in down.from..down.to { not is_advertised(flight.service, minute) }
  }
}
