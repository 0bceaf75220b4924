// What's loaded from a valid file depends only on the columns that its kind uses, and the agent is
// told of the others.
import ../rules/desk { Desk }
import ./loading { Report, Sheet }
import ./rows { Kind }

data Column { heading: Text, cell: Text }

// A file of one row, with every column that its kind uses.
fn columns_of(kind: Kind) -> List<Column> {
  (headings, cells) = match kind {
    :flights => (
      "flight,number,origin,destination,takeoff,landing",
      "F-1,ZQ 1,JFK,LHR,2027-01-04 22:00,2027-01-05 04:00",
    )
    :gaps => ("flight,from,to,area", "F-1,2027-01-05 00:20,2027-01-05 00:50,Ocean")
    :outages => ("flight,from,to,cause", "F-1,2027-01-04 23:30,2027-01-05 00:30,Reset")
    :purchases => (
      "receipt,flight,passenger,seat,plan,price,bought",
      "R-1,F-1,Ann,1A,flight,24.50,2027-01-04 21:40",
    )
    :claims => (
      "claim,receipt,received,down_from,down_to,message",
      "C-1,R-1,2027-01-06 09:00,2027-01-05 01:00,2027-01-05 02:00,Down",
    )
  }

  (names, values) = (headings.split(',').list(), cells.split(',').list())
  List.filled_by(names.size, i => Column { heading: names[i], cell: values[i] })
}

fn written(columns: [Column], separator: Str = ",") -> Text {
  "{columns.map(it => it.heading).join(separator)}\n{columns.map(it => it.cell).join(separator)}"
}

// Loads a file onto a desk that has the kinds which come before its own.
fn load_as(kind: Kind, text: Str) -> (Desk, Report) {
  var desk = Desk()
  earlier = Kind.all[..Int(kind)].map(it => Sheet { name: "", text: written(columns_of(it)) })
  _ = loading.load(edit desk, earlier, 0)
  report = loading.load(edit desk, [Sheet { name: "", text }], 0)[0]
  (desk, report)
}

fn plain_desk(kind: Kind) -> Desk { load_as(kind, written(columns_of(kind))).0 }

fn is_whole(report: Report) -> Bool {
  report.added == 1 and report.problems.is_empty() and report.stopped_by is none
}

type Spelling = plain | capitals | padded | spaced | dashed

fn spelled(heading: Str, spelling: Spelling) -> Text {
  match spelling {
    :plain => heading
    :capitals => heading.upper_ascii()
    :padded => "  {heading} "
    :spaced => heading.replace("_", " ")
    :dashed => heading.replace("_", "-")
  }
}

test "a column is found however its heading is spelled" (kind: Kind, spellings: [Spelling]) {
  var columns = columns_of(kind)
  for i, spelling in spellings {
    edit column = columns[i % columns.size]
    column.heading = spelled(column.heading, spelling)
  }

  (desk, report) = load_as(kind, written(columns))
  expect desk == plain_desk(kind) and is_whole(report) and report.ignored == []
}

// Some are near a claim's headings, and some are used by just one kind.
const other_headings: List<Text> = [
  "tag", "id", "start", "Down From?", "downfrom", "down__to", "-", "seat", "Down to", "", "  ",
]

data Extra { heading: u8, spelling: Spelling, position: u8 }

test "other columns change nothing, even if they repeat, and each name is reported once" (
  kind: Kind,
  extras: [Extra],
) {
  var columns = columns_of(kind)
  for extra in extras {
    name = other_headings[Int(extra.heading) % other_headings.size]
    if (name, kind) is ("seat", :purchases) | ("Down to", :claims) { continue }
    column = Column { heading: spelled(name, extra.spelling), cell: "unused {name}" }
    columns.insert(Int(extra.position) % (columns.size + 1), column)
  }

  // Columns with the same cell have the same name, and the first one's spelling is reported.
  unused = columns.filter(it => it.cell.starts_with("unused") and not it.heading.is_blank())
  var named = Map<Text, Text>()
  for column in unused { _ = named.get_or_insert(column.cell, column.heading.trim()) }

  (desk, report) = load_as(kind, written(columns))
  expect desk == plain_desk(kind) and is_whole(report)
  expect report.ignored == named.values()
}

test "if any column that's used is repeated, nothing loads and it's named" (
  kind: Kind,
  extra: Extra,
) {
  var columns = columns_of(kind)
  again = copy columns[Int(extra.heading) % columns.size]
  columns.insert(Int(extra.position) % (columns.size + 1), Column {
    ..again,
    heading: spelled(again.heading, extra.spelling),
  })

  (desk, report) = load_as(kind, written(columns))
  expect desk == load_as(kind, "").0 and report.ignored == [] and report.stopped_by is none
  expect report.problems == ["The {again.heading} column is repeated, so keep just one."]
}

const separators: List<Text> = [",", ";", "\t", "|"]

table Piece | text: Str {
  word      | "down"
  comma     | "a,\n"
  semicolon | "a;\n"
  tab       | "1\t0\n"
  bar       | "a|b\n"
  number    | "1,5"
  quote     | "\""
  new_line  | "\r\n"
  header    | "\nflight;from;to;area\n"
}

fn prose(pieces: [Piece]) -> Text { "<{pieces.map(it => it.text).join("")}>" }

fn quoted(text: Str) -> Text { "\"{text.replace("\"", "\"\"")}\"" }

test "a quoted cell may hold anything, whatever separates the cells" (
  message: [Piece],
  heading: [Piece],
  remark: [Piece],
  position: u8,
) {
  var columns = columns_of(:claims)
  columns[columns.size - 1].cell = quoted(prose(message))
  extra = Column { heading: quoted(prose(heading)), cell: quoted(prose(remark)) }
  columns.insert(Int(position) % (columns.size + 1), extra)

  // The last row is there to be refused, which shows that lines are still counted.
  separator = separators[each(0..separators.size)]
  text = written(columns, separator: separator)
  (desk, report) = load_as(:claims, "{text}\n{separator.repeat(columns.size - 1)}x")
  expect desk.flights[0].cases[0].complaints().map(it => it.message) == [prose(message)]
  expect report.added == 1 and report.stopped_by is none and report.ignored == [prose(heading)]
  last_line = text.split('\n').list().size + 1
  expect report.problems == ["Line {last_line}: claim must be letters, digits and dashes."]
}

test "every kind loads with any separator, and the others may be in its unquoted cells" {
  (kind, separator) = (Kind.all[each(0..Kind.all.size)], separators[each(0..separators.size)])
  others = separators.filter(it => it != separator).map(it => "a{it}".repeat(10)).join("")
  text =
    written(columns_of(kind) + [Column { heading: others, cell: others }], separator: separator)
  (desk, report) = load_as(kind, "{each("", "\u{feff}", "\r\n\n")}{text}")
  expect desk == plain_desk(kind) and is_whole(report)
}

test "every time in every kind of file may have seconds" {
  kind = Kind.all[each(0..Kind.all.size)]
  var columns = columns_of(kind)
  for edit column in columns {
    if column.cell.starts_with("2027-") { column.cell.add(":59") }
  }

  (desk, report) = load_as(kind, written(columns))
  expect desk == plain_desk(kind) and is_whole(report)
}
