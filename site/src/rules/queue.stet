// The lists of open and decided cases, in the order that an agent works through them.
import ./case { Case, Status, has_status }
import ./desk { Desk }
import ./flight { Assessment }

// Why an open case is in the queue.
pub table Cause    | label: Str {
  new_claim        | "New claim"
  wrote_again      | "Wrote again"
  reopened         | "Reopened"
  never_complained | "Never complained"
}

pub data Entry { flight_number: Text, case: Case, assessment: Assessment }

// Open cases come with the longest wait first, and decided ones with the latest first.
pub fn entries(desk: Desk, status: Status) -> List<Entry> {
  // Nobody who's waiting is left off the list, and nobody is on it twice.
  claim is_permutation(
    result.map(entry => entry.case),
    desk.flights.flat_map(flight => flight.cases.filter(case => has_status(case, status))),
  )

  var found = List<Entry>()
  for flight in desk.flights {
    for case in flight.cases {
      if case.status() != status { continue }
      found.push(Entry { flight_number: flight.number, case, assessment: flight.assess(case) })
    }
  }

  found.sort_by(entry => if status == :open { since(entry.case) } else { -since(entry.case) })
  found
}

pub fn cause(case: Case) -> Cause {
  if not case.has_complained() { return :never_complained }
  start = case.wait_start()
  if not case.history[..start].any(event => event is :wrote(_)) { return :new_claim }
  if case.history[start..].any(event => event is :wrote(_)) { :wrote_again } else { :reopened }
}

// Returns the minute at which the case came to its present status.
fn since(case: Case) -> Int {
  event = case.chronicle().get(case.wait_start()) else case.history.last() else return 0
  event.time()
}
