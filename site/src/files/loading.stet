// Loads CSV files onto the desk, and reports what became of every row.
import csv
import ../rules/desk { Desk }
import ../rules/span { Minute }
import ./rows { Kind }

const separators: List<csv.Separator> = [',', ';', '\t', '|']

pub data Sheet { name: Text, text: Text }

// `stopped_by` is why the rest of a file wasn't read. It's kept apart from the `problems`, so that
// a long list of those can't hide it. So are the `ignored` headings.
pub data Report {
  name: Text,
  kind: Kind?,
  added: Int = 0,
  already_loaded: Int = 0,
  ignored: List<Text> = [],
  problems: List<Text> = [],
  stopped_by: Text? = none,
}

// The files may be in any order. A bad row is left out, and the good ones round it still load.
pub fn load(edit desk: Desk, sheets: [Sheet], now: Minute) -> List<Report> {
  var reports = List<Report>()
  for sheet in sheets.sorted_by(it => kind_of(it).map(kind => Int(kind)) else 0) {
    var report = Report { name: sheet.name, kind: kind_of(sheet) }
    load_rows(edit desk, sheet, now, edit report) catch problem { report.stopped_by = "{problem}" }

    reports.push(report)
  }

  reports
}

// Returns the reader, and the headings as they were written.
fn open(sheet: Sheet) -> (csv.Reader, List<Text>) {
  var reader = csv.named_reader(sheet.text, separator_of(sheet.text))
  headings = copy reader.names
  reader.rename_columns(column_name)
  (reader, headings)
}

// It's the one by which the header comes nearest to a kind, so no cell below that has a say.
fn separator_of(text: Str) -> csv.Separator {
  separators.min_by(separator => {
    var reader = csv.reader(text, separator)
    _ = reader.next() catch _ { return Int.max_value() }
    names = reader.row.map(column_name)
    missing_columns(nearest_kind(names), names).size
  }) else panic("there are separators")
}

fn column_name(heading: Str) -> Text {
  heading.trim().lower_ascii().replace(" ", "_").replace("-", "_")
}

// A file that fits two kinds has neither, since an outage that's taken for a gap is never refunded.
fn kind_of(sheet: Sheet) -> Kind? {
  (reader, _) = open(sheet) catch _ { return none }
  if kinds_that_fit(reader.names) is [kind] { kind } else { none }
}

fn kinds_that_fit(names: [Text]) -> List<Kind> {
  Kind.all.filter(kind => missing_columns(kind, names).is_empty())
}

fn nearest_kind(names: [Text]) -> Kind {
  Kind.all.min_by(kind => missing_columns(kind, names).size) else panic("there are kinds")
}

fn missing_columns(kind: Kind, names: [Text]) -> List<Text> {
  kind.columns.split(' ').list().filter(column => not names.has(column)).map(column => "{column}")
}

fn load_rows(edit desk: Desk, sheet: Sheet, now: Minute, edit report: Report) {
  var (reader, headings) = open(sheet)
  kind = report.kind else return report.problems.push(describe_header(reader.names))
  report.ignored = headings
    .filter(it => not it.is_blank() and not kind.uses_column(column_name(it)))
    .map(it => "{it.trim()}")
  while reader.next() {
    is_new = rows.add(edit desk, kind, reader, now) catch problem {
      why = match problem {
        csv.RecordError(cell) => describe_cell(cell)
        else => "{problem}"
      }

      report.problems.push("Line {reader.line}: {why}.")
      continue
    }

    if is_new { report.added += 1 } else { report.already_loaded += 1 }
  }
}

fn describe_cell(cell: csv.RecordError) -> Text {
  hint = if cell.hint.is_empty() { "" } else { " ({cell.hint})" }
  "{cell.column} {cell.message}{hint}"
}

// Says why a header gives no kind: it fits several, or what it lacks for the one that it's most
// like.
fn describe_header(names: [Text]) -> Text {
  fitting = kinds_that_fit(names).map(kind => kind.name)
  if fitting.size > 1 {
    return "It could be {fitting.join(" or ")}, so remove the columns that it doesn't need."
  }

  nearest = nearest_kind(names)
  missing = missing_columns(nearest, names)
  if missing.size > 2 {
    return "Its first line doesn't name the columns of any of the five files."
  }

  "To load as {nearest.name}, it needs a column for {missing.join(" and ")}."
}
