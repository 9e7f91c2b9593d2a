// Finds stray quotes. To CSV, two of them, such as ditto marks or inch marks, make one cell of all
// the rows between them. That's also how a note of several lines is written, so the two can only be
// told apart by whether the lines look like rows.
import csv
import unicode

// Says whether a cell starts on one line and ends on another, and each has the commas of a whole
// row. This finds rows whose values are mistyped, too.
fn has_commas_of_two_rows(row: [Text]) -> Bool {
  any column, cell in row {
    cell.has('\n')
      and cell.cut('\n').0.count(",") == row.size - 1 - column
      and cell.cut_last('\n').1?.count(",") == column
  }
}

// Says whether a line has a value for the column at `position`. A comma in a note or a name may
// have pushed the value further along.
fn has_value(line: Str, position: Size, is_value: fn(Str) -> Bool) -> Bool {
  any at, cell in line.split(',').list() { at >= position and is_value(unicode.trim(cell)) }
}

// Returns the line of the first row, or of the header, that seems to have swallowed another row.
// `is_value` recognizes what a good row has in `column`.
pub fn find_stray(text: Str, column: Str, is_value: fn(Str) -> Bool) -> Int? {
  var reader = csv.reader(text, ',')
  if not reader.next() { return none }
  position = try reader.row.find_where(name => unicode.name_key(name) == column)
  if reader.row.join(",").lines()[1..].any(line => has_value(line, position, is_value)) {
    return reader.line
  }

  while reader.next() {
    if not reader.row.any(cell => cell.has('\n')) { continue }
    rows = reader.row.join(",").lines().count(line => has_value(line, position, is_value))
    if rows > 1 or has_commas_of_two_rows(reader.row) { return reader.line }
  }

  none
}
