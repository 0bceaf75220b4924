// Writes the CSV files that an agent downloads, so that a spreadsheet runs no cell as a formula.
import csv

// `columns` gives the kinds of the first few. The rest go by their fields' types.
pub fn write<T: csv.Csv>(rows: [T], columns: List<csv.ColumnFormat>) -> Text {
  var writer = csv.Writer.for_people(',', columns)
  writer.write_header<T>()
  for row in rows {
    writer.write_record(row) catch _ { panic("a row fits its own header") }
  }

  // Excel needs this mark to read the names as UTF-8.
  "\u{feff}{writer.take_text()}"
}
