// Loads CSV files onto the desk, and reports what became of every row.
import csv
import ../rules/desk { Desk }
import ../rules/span { Minute }
import ./header
import ./rows { Kind }

pub data Sheet { name: Text, text: Text }

// `stopped_by` is why the rest of a file wasn't read. That and the `ignored` headings are kept
// apart from the `problems`, so that a long list of those can't hide them.
pub data Report {
  name: Text,
  kind: Kind?,
  added: Int = 0,
  already_loaded: Int = 0,
  ignored: List<Text> = [],
  problems: List<Text> = [],
  stopped_by: Text? = none,
}

// The files may be in any order. A bad row is left out, and the good ones round it still load.
pub fn load(edit desk: Desk, sheets: [Sheet], now: Minute) -> List<Report> {
  var reports = List<Report>()
  for sheet in sheets.sorted_by(it => kind_of(it).map(kind => Int(kind)) else 0) {
    var report = Report { name: sheet.name, kind: kind_of(sheet) }
    load_rows(edit desk, sheet, now, edit report) catch problem { report.stopped_by = "{problem}" }

    reports.push(report)
  }

  reports
}

fn kind_of(sheet: Sheet) -> Kind? {
  header.of(sheet.text).kind() catch _ { none }
}

fn load_rows(edit desk: Desk, sheet: Sheet, now: Minute, edit report: Report) {
  columns = header.of(sheet.text)
  kind = report.kind else return report.problems.push(columns.why_no_kind())
  report.problems =
    columns.repeated(kind).map(it => "The {it} column is repeated, so keep just one.")
  if not report.problems.is_empty() { return }

  report.ignored = columns.ignored(kind)
  text = columns.rewrite(sheet.text, kind)
  var reader = csv.named_reader(text, columns.separator)
  while reader.next() {
    is_new = rows.add(edit desk, kind, reader, now) catch problem {
      why = match problem {
        csv.RecordError(cell) => describe_cell(cell)
        else => "{problem}"
      }

      report.problems.push("Line {reader.line}: {why}.")
      continue
    }

    if is_new { report.added += 1 } else { report.already_loaded += 1 }
  }
}

fn describe_cell(cell: csv.RecordError) -> Text {
  hint = if cell.hint.is_empty() { "" } else { " ({cell.hint})" }
  "{cell.column} {cell.message}{hint}"
}
