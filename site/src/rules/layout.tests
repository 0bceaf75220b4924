import ./fixtures

test "ticks are round times that suit the flight's length" {
  expect ticks(Span { from: 10, to: 60 }) == [15, 30, 45, 60]
  expect ticks(Span { from: 30, to: 680 }) == [120, 240, 360, 480, 600]
}

test "only spans that overlap need another row" {
  (a, b, c) = (fixtures.span(0, 20), fixtures.span(10, 40), fixtures.span(20, 30))
  expect stack([c, b, a], it => it) == [[a, c], [b]]
}
