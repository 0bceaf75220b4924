fn span(from: Minute, to: Minute) -> Span { Span { from, to } }

fn service(outages: [Span], gaps: [Span] = []) -> Service {
  Service {
    outages: outages.map(down => Outage { span: down, source: :logged, cause: "" }),
    gaps: gaps.map(dark => Gap { span: dark, area: "" }),
  }
}

test "overlapping, nested and repeated outages count each minute once" {
  log = service([span(30, 50), span(10, 40), span(15, 20), span(10, 40)])
  expect log.tally(span(0, 60)) == Tally { usable: 20, lost: 40, advertised: 0 }
}

test "only purchased minutes are lost" {
  log = service([span(0, 25), span(70, 200)])
  expect log.tally(span(20, 80)).lost == 15
  expect log.tally(span(25, 70)).lost == 0
}

test "an outage loses nothing inside an advertised gap" {
  log = service([span(20, 40)], gaps: [span(10, 30)])
  expect log.tally(span(0, 60)) == Tally { usable: 30, lost: 10, advertised: 20 }
}

test "outages that touch are drawn as one stretch" {
  log = service([span(30, 40), span(20, 30)], gaps: [span(50, 90)])
  expect log.stretches(span(0, 60)).map(it => (it.span.length(), it.state.name))
    == [(20, "usable"), (20, "lost"), (10, "usable"), (10, "advertised")]
}

fn small_span(ends: (u8, u8)) -> Span { span(min(ends.0, ends.1), Int(max(ends.0, ends.1)) + 1) }

test "the tally and the drawing agree with painting a strip of minutes" (
  outages: List<(u8, u8)>,
  gaps: List<(u8, u8)>,
  bought: (u8, u8),
) {
  var strip = List.filled(256, State.usable)
  for down in outages.map(small_span) { strip[down.from..down.to].fill(:lost) }
  for dark in gaps.map(small_span) { strip[dark.from..dark.to].fill(:advertised) }

  session = small_span(bought)
  painted = strip[session.from..session.to]
  log = service(outages.map(small_span), gaps: gaps.map(small_span))
  expect log.tally(session).lost == painted.count(state => state == :lost)
  expect log.tally(session).usable == painted.count(state => state == :usable)
  expect log.stretches(session).flat_map(it => List.filled(it.span.length(), it.state)) == painted
}
