// What a flight's internet was doing at each minute, and what that adds up to for one session.
import json { Json }
import ./span { Minute, Span }

// An outage comes from the aircraft's log, or from an agent who found it missing there.
pub type Source = logged | confirmed

pub data Outage { span: Span, source: Source, cause: Text }

// A part of the route where buyers were told beforehand that there's no coverage.
pub data Gap { span: Span, area: Text }

// Outages and gaps may overlap in any way, and may be in any order.
pub data Service { outages: List<Outage> = [], gaps: List<Gap> = [] }
pub Service is Json

pub type State = usable | lost | advertised

// A run of minutes that are all in one state.
pub data Stretch { span: Span, state: State }

pub data Tally { usable: Size, lost: Size, advertised: Size }

// Sorts a session's minutes into the usable, the lost and those in an advertised gap.
pub fn Service.tally(self, session: Span) -> Tally {
  // Each purchased minute counts once, however many outages cover it, and no other minute counts.
  claim result.lost == minutes_of(session).count(minute => is_lost(self, minute))
  claim result.advertised == minutes_of(session).count(minute => is_advertised(self, minute))

  claim (result.lost > 0) == any minute in session.from..session.to { is_lost(self, minute) }
  claim (result.usable > 0) == any minute in session.from..session.to { is_usable(self, minute) }

  // Nobody is said to have lost more time than they bought, and no minute goes missing.
  claim result.usable + result.lost + result.advertised == session.to - session.from

  var usable = 0, lost = 0, advertised = 0
  for minute in session.from..session.to {
    match @state_at(minute) {
      :usable => usable += 1
      :lost => lost += 1
      :advertised => advertised += 1
    }
  }

  Tally { usable, lost, advertised }
}

// Whether the advertised gaps, between them, cover every minute of a span.
pub fn Service.is_all_gap(self, span: Span) -> Bool {
  claim result == every minute in span.from..span.to { is_advertised(self, minute) }

  @tally(span).advertised == span.length()
}

pub fn Service.state_at(self, minute: Int) -> State {
  claim (result == :lost) == is_lost(self, minute)
  claim (result == :advertised) == is_advertised(self, minute)

  if @gaps.any(gap => gap.span.has(minute)) { return :advertised }
  if @outages.any(outage => outage.span.has(minute)) { :lost } else { :usable }
}

// Cuts a session wherever its state changes, for a timeline to draw.
pub fn Service.stretches(self, session: Span) -> List<Stretch> {
  // The stretches run end to end over just the session, and each minute is in its own state.
  claim result.first()?.span.from == session.from and result.last()?.span.to == session.to
  claim every i in 1..result.size { result[i - 1].span.to == result[i].span.from }
  claim every stretch in result {
    every minute in stretch.span.from..stretch.span.to { @state_at(minute) == stretch.state }
  }

  var stretches = List<Stretch>(), from = session.from
  while from < session.to {
    stretch = @first_stretch(Span { from, to: session.to })
    from = stretch.span.to
    stretches.push(stretch)
  }

  stretches
}

fn Service.first_stretch(self, span: Span) -> Stretch {
  claim result.span.from == span.from and result.span.to <= span.to
  claim every minute in span.from..result.span.to { @state_at(minute) == result.state }

  state = @state_at(span.from)
  var to = span.from + 1
  while to < span.to and @state_at(to) == state { to += 1 }

  Stretch { span: Span { from: span.from, to }, state }
}

// The rest are the terms that the claims use.

// No service was promised in an advertised gap, so an outage there loses nothing.
pub spec fn is_lost(service: Service, minute: Int) -> Bool {
  is_down = any outage in service.outages { outage.span.from <= minute < outage.span.to }
  is_down and not is_advertised(service, minute)
}

pub spec fn is_advertised(service: Service, minute: Int) -> Bool {
  any gap in service.gaps { gap.span.from <= minute < gap.span.to }
}

pub spec fn is_usable(service: Service, minute: Int) -> Bool {
  not is_lost(service, minute) and not is_advertised(service, minute)
}

pub spec fn minutes_of(span: Span) -> [Int] { range_list(span.from, span.to) }
