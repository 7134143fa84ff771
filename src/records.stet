// Splits CSV text into its rows, and carries on past one that isn't valid CSV.
import csv

// `line` is where the row starts. A row that's damaged has no cells.
pub data Record { line: Size, cells: List<Text>, damage: csv.ErrorKind? = none }

// Leaves out the rows that are blank.
pub fn split(text: Str) -> List<Record> {
  var reader = csv.line_reader(','), records = List<Record>()

  // Without these, a quote that's never closed would hide the lines after it.
  reader.reread_after_error = true
  reader.max_row_bytes = text.size + 1

  lines = text.lines()
  var next = 0
  loop {
    outcome = if reader.reread_next() is some(reread) {
      reread
    } else if next < lines.size {
      next += 1
      reader.add_line(lines[next - 1])
    } else if reader.is_mid_row() {
      reader.end()
    } else {
      return records
    }

    match outcome {
      :row => if not reader.row.all(cell => cell.is_blank()) {
        records.push(Record { line: reader.line, cells: reader.row })
      }
      :invalid(damage) => records.push(Record { line: reader.line, cells: [], damage })
      :need_input => {}
    }
  }
}
