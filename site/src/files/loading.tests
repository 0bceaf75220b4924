const flights = """
  flight,number,origin,destination,takeoff,landing
  F-1,ZQ 1,JFK,LHR,2027-01-04 22:00,2027-01-05 04:00
  """

const outages = "flight,from,to,cause\nF-1,2027-01-04 23:30,2027-01-05 00:30,Modem reset"
const gaps = " Flight;From;To;Area\nF-1; 2027-01-05 00:20 ;2027-01-05 00:50;Ocean"
const purchases_header = "receipt,flight,passenger,seat,plan,price,bought"
const purchases = "{purchases_header}\nR-1,F-1,Ann,1A,flight,24,2027-01-04 21:40"
const claims = "claim,receipt,received,message\nC-1,R-1,2027-01-06 09:00,\"Down, again\""

fn load_texts(edit desk: Desk, texts: [Str]) -> List<Report> {
  load(edit desk, texts.map(text => Sheet { name: "file.csv", text }), 0)
}

// Returns the report on a file that's loaded after one flight and one purchase.
fn report_on(text: Str) -> Report {
  var desk = Desk()
  _ = load_texts(edit desk, [flights, purchases])
  load_texts(edit desk, [text])[0]
}

fn problems_of(text: Str) -> List<Text> {
  report = report_on(text)
  expect report.stopped_by is none
  report.problems
}

test "files load in any order, and loading them again adds nothing" {
  var desk = Desk()
  first = load_texts(edit desk, [claims, purchases, outages, gaps, flights])
  expect first.all(it => it.added == 1 and it.problems.is_empty() and it.stopped_by is none)
  again = load_texts(edit desk, [flights, gaps, outages, purchases, claims])
  expect again.all(it => it.added == 0 and it.already_loaded == 1)

  minutes = desk.flights[0].assess(desk.flights[0].cases[0]).minutes
  expect (minutes.usable, minutes.lost, minutes.advertised) == (280, 50, 30)
}

test "each bad row is named, and the good ones load" {
  var desk = Desk()
  text = """
    {purchases_header}
    R-1,F-9,Ann,1A,flight,24,2027-01-04 22:10
    R-2,F-1,Bo,1B,weekly,24,2027-01-04 22:10
    R-3,F-1,Cy,1C,flight,-1,2027-01-04 22:10
    R-4,F-1,Di,1D,flight,24,noon
    R-5,F-1,Ed,1E,flight,24,2027-01-05 04:00
    ..,F-1,Flo,1F,flight,24,2027-01-04 22:10
    R-7,F-1,Gus,2A,hour,8,2027-01-04 22:10
    R-7,F-1,Gus,2A,hour,9,2027-01-04 22:10
    """

  report = load_texts(edit desk, [flights, text])[1]
  expect report.added == 1
  expect report.problems == [
    "Line 2: there's no flight F-9.",
    "Line 3: plan must be one of the allowed values (hour, three_hours, flight, messaging).",
    "Line 4: price must be from 0 to 10000.",
    "Line 5: bought must be a time such as 2027-01-04 22:30.",
    "Line 6: that time isn't during flight F-1.",
    "Line 7: receipt must be letters, digits and dashes.",
    "Line 9: R-7 is already loaded, with different details.",
  ]
}

test "a receipt that's loaded again for another flight isn't called already loaded" {
  var desk = Desk()
  pass = "{purchases_header}\nR-1,F-1,Ann,1A,hour,8,2027-01-04 23:00"
  _ = load_texts(edit desk, [flights, flights.replace("F-1", "F-2"), pass])
  report = load_texts(edit desk, [pass.replace("F-1", "F-2")])[0]
  expect report.already_loaded == 0
  expect report.problems == ["Line 2: R-1 is already loaded, with different details."]
}

test "times that make no sense are refused" {
  expect problems_of(outages.replace("05 00:30", "04 00:30"))
    == ["Line 2: the end has to be at least a minute after the start."]
  expect problems_of(outages.replace("05 00:30", "06 00:30"))
    == ["Line 2: that lasts a day or more, so a date must be wrong."]
  expect problems_of(
    "claim,receipt,received,message,down_to\nC,R-1,2027-01-06 09:00,,2027-01-05 01:00"
  ) == ["Line 2: give both down_from and down_to, or neither."]
}

test "a row may last just under a day, and cost just $10,000" {
  expect problems_of(outages.replace("05 00:30", "05 23:29")) == []
  expect problems_of(outages.replace("05 00:30", "05 23:30"))
    == ["Line 2: that lasts a day or more, so a date must be wrong."]

  another = purchases.replace("R-1", "R-2")
  expect problems_of(another.replace(",24,", ",10000,")) == []
  expect problems_of(another.replace(",24,", ",10000.01,"))
    == ["Line 2: price must be from 0 to 10000."]
}

test "a file that isn't one of the five says what it lacks" {
  expect problems_of(purchases.replace("price", "cost"))
    == ["To load as purchases, it needs a column for price."]
  expect problems_of(each("", "name,age\nAnn,3"))
    == ["Its first line doesn't name the columns of any of the five files."]
}

test "it says so whatever separates the cells" {
  expect problems_of(purchases.replace("price", "cost").replace(",", each(";", "\t", "|")))
    == ["To load as purchases, it needs a column for price."]
}

test "an outage log that also names an area isn't taken for advertised gaps" {
  expect problems_of("flight,from,to,cause,area\nF-1,2027-01-04 23:30,2027-01-05 00:30,Reset,Ocean")
    == ["It could be gaps or outages, so remove the columns that it doesn't need."]
}

test "a file that fits two kinds is refused, even if it repeats a column" {
  header = "flight,from,to,cause,area,{each("area", "tag,tag")}"
  expect problems_of(header)
    == ["It could be gaps or outages, so remove the columns that it doesn't need."]
}

// Returns a file of one row, with a column for each of these names that it lacks.
fn widened(text: Str, names: [Str]) -> Text {
  [header, row] = text.replace(";", ",").lines() else panic("it has one row")
  known = header.lower_ascii().replace(" ", "").split(',').list().map(name => "{name}")
  extra = names.filter(name => not known.has(name))
  "{header}{extra.map(name => ",{name}").join("")}\n{row}{",x".repeat(extra.size)}"
}

test "whatever other columns a file has, it's loaded as its own kind or is refused" {
  files: List<Text> = [flights, gaps, outages, purchases, claims]
  (own, other) = (each(0..files.size), each(0..files.size))
  var before = Desk()
  _ = load_texts(edit before, files[..own].map(it => it[..]))
  var plain = copy before, wide = copy before
  _ = load_texts(edit plain, [files[own]])
  text = widened(files[own], Kind.all[other].needed_columns() + ["remark"])
  report = load_texts(edit wide, [text])[0]

  if own == other {
    expect wide == plain and report.problems.is_empty()
  } else {
    expect wide == before and report.kind is none and report.problems.size == 1
  }
}

test "broken CSV says where reading stopped" {
  report = report_on("{claims}\nC-2,R-1")
  expect report.stopped_by == "a row has a different number of cells than the header, on line 3"
  expect report.added == 1 and report.problems.is_empty()
}

test "a file whose header is broken CSV says so, and the others still load" {
  var desk = Desk()
  reports = load_texts(edit desk, [purchases, "\"flight,from", flights])
  expect reports.map(it => (it.kind, it.added))
    == [(none, 0), (some(Kind.flights), 1), (some(Kind.purchases), 1)]
  expect reports[0].problems == [] and reports[0].stopped_by == "a quote isn't closed, on line 1"
}

test "no text can make loading panic" (text: Text) {
  _ = report_on("{each("", flights, purchases, claims)}\n{text}")
}
