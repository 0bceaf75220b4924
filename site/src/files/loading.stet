// Loads CSV files onto the desk, and reports what became of every row.
import csv
import ../rules/desk { Desk }
import ../rules/span { Minute }
import ./header { Header }
import ./rows { Kind }

pub data Sheet { name: Text, text: Text }

// `stopped_by` is why the rest of a file wasn't read. That and the `ignored` headings are kept
// apart from the `problems`, so that a long list of those can't hide them.
pub data Report {
  name: Text,
  kind: Kind?,
  added: Int = 0,
  already_loaded: Int = 0,
  ignored: List<Text> = [],
  problems: List<Text> = [],
  stopped_by: Text? = none,
}

// A file whose header has been read, with its report so far. It has no header if that's broken CSV.
data Opened { text: Str, header: Header?, report: Report }

// The files may be in any order. A bad row is left out, and the good ones round it still load.
pub fn load(edit desk: Desk, sheets: [Sheet], now: Minute) -> List<Report> {
  var files = sheets.map(open)
  files.sort_by(file => file.report.kind.map(kind => Int(kind)) else 0)
  for edit file in files {
    header = file.header else continue
    load_rows(edit desk, file.text, header, now, edit file.report) catch problem {
      file.report.stopped_by = "{problem}"
    }
  }

  files.map(file => file.report)
}

fn open(sheet: Sheet) -> Opened {
  Sheet { name, text } = sheet
  header = Header.of(text) catch problem {
    return Opened {
      text,
      header: none,
      report: Report { name, kind: none, stopped_by: "{problem}" },
    }
  }

  Opened { text, header, report: Report { name, kind: header.kind() } }
}

fn load_rows(edit desk: Desk, text: Str, header: Header, now: Minute, edit report: Report) {
  kind = report.kind else return report.problems.push(header.why_no_kind())
  report.problems =
    header.repeated(kind).map(it => "The {it} column is repeated, so keep just one.")
  if not report.problems.is_empty() { return }

  report.ignored = header.ignored(kind)
  rewritten = header.rewrite(text, kind)
  var reader = csv.named_reader(rewritten, header.separator)
  while reader.next() {
    is_new = rows.add(edit desk, kind, reader, now) catch problem {
      why = match problem {
        csv.RecordError(cell) => describe_cell(cell)
        else => "{problem}"
      }

      report.problems.push("Line {reader.line}: {why}.")
      continue
    }

    if is_new { report.added += 1 } else { report.already_loaded += 1 }
  }
}

fn describe_cell(cell: csv.RecordError) -> Text {
  hint = if cell.hint.is_empty() { "" } else { " ({cell.hint})" }
  "{cell.column} {cell.message}{hint}"
}
