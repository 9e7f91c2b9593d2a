// Splits one of the grower's CSV files into rows, and finds its columns. What the cells mean is up
// to files.stet.
import csv
import unicode
import ./layouts { Column, Layout }

pub data Mistake { file: Text, line: Int, message: Text }

// A line of one of the files, counted from 1.
pub data Place { layout: Layout, line: Int }

pub fn Place.mistake(self, message: Str) -> Mistake {
  Mistake { file: @layout.file, line: @line, message }
}

// A line below the header, with a trimmed cell for each of its layout's columns.
pub type Row { pub readonly place: Place, cells: List<Text> }

// Returns none if the row's layout has no such column.
pub fn Row.get(self, column: Column) -> Str? { @cells.get(try @place.layout.columns.find(column)) }

pub fn Row.cell(self, column: Column) -> Str {
  @get(column) else panic("a file is only asked for the columns in its layout")
}

pub fn Row.mistake(self, message: Str) -> Mistake { @place.mistake(message) }

// Only a column that's read has to have a name of its own.
fn find_column(place: Place, header: [Text], column: Column) -> Size? {
  claim if succeeds {
    (if result is some(at) { at < header.size } else { column.is_optional })
      and every i, name in header { (unicode.name_key(name) == column.heading) == (result == i) }
  }

  position = header.find_where(name => unicode.name_key(name) == column.heading) else {
    if column.is_optional { return none }
    fail place.mistake("there's no \"{column.heading}\" column")
  }

  if header[position + 1..].any(name => unicode.name_key(name) == column.heading) {
    fail place.mistake("two columns have the same name")
  }

  position
}

// Each line is parsed by itself, so that a stray quote can't make one cell of several rows.
fn split_line(place: Place, line: Str) -> List<Text> {
  claim if succeeds and not line.is_empty() {
    csv.is_next_row(result, line, ',', true) and not line.has('\r')
  }

  // Unlike csv.reader, this keeps a byte-order mark, which is only dropped at the start of a file.
  var reader = csv.reader_with_blank_lines(line, ',')
  _ = reader.next() catch e {
    if e.kind is :unclosed_quote {
      fail place.mistake("a quote isn't closed, and every cell has to stay on one line")
    }

    fail place.mistake("{e.kind.message()}")
  }

  if line.has('\r') {
    fail place.mistake("a cell has a carriage return, and every cell has to stay on one line")
  }

  reader.row
}

// Returns a row for each line below the header that isn't blank. An optional column that's left out
// is blank in every row.
pub fn rows(layout: Layout, text: Str) -> List<Row> {
  // No line is skipped or made up, and each cell is from the right column.
  spec all = text.lines()
  claim if succeeds {
    if all.find_where(line => not line.is_empty()) is some(at) {
      split_line(Place { layout, line: at + 1 }, all[at]) returns headings
        and has_rows(result, layout, all, at + 1, headings)
    } else {
      result.is_empty()
    }
  }

  lines = text.lines()
  first = lines.find_where(line => not line.is_empty())
  top = Place { layout, line: (first else 0) + 1 }
  header: List<Text> = if first is some(at) { split_line(top, lines[at]) } else { [] }
  positions = layout.columns.map(column => find_column(top, header, column))

  var found = List<Row>()
  for index, line in lines {
    invariant has_rows(found, layout, lines[..index], top.line, header)

    if index < top.line or line.is_empty() { continue }
    place = Place { layout, line: index + 1 }
    written = split_line(place, line)
    if written.size != header.size {
      fail place.mistake("a row has a different number of cells than the header")
    }

    if written.all(cell => cell.is_blank()) { continue }
    cells = positions.map(position => {
      if position is some(at) { Text(unicode.trim(written[at])) } else { "" }
    })

    row = Row { place, cells }
    prove has_columns(row, written, header)
    found.push(row)
  }

  found
}

// The terms that the claim on `rows` uses. None of this runs.

// Says whether the row has what's `written` under each of its layout's headings, and a blank for an
// optional one that the header doesn't have. It's opaque to keep the proof about all the rows
// quick.
spec fn has_columns(row: Row, written: [Text], header: [Text]) -> Bool {
  opaque
  every column in row.place.layout.columns {
    (any at in 0..min(header.size, written.size) {
      unicode.name_key(header[at]) == column.heading
        and row.get(column) == unicode.trim(written[at])
    })
      or (column.is_optional
        and row.get(column) == ""
        and every name in header { unicode.name_key(name) != column.heading })
  }
}

spec fn is_blank(written: [Text]) -> Bool {
  every cell in written { cell.is_blank() }
}

// Says whether `found` has one row for each line below the header that isn't blank, in order, and
// no other. Lines are numbered from 1.
spec fn has_rows(
  found: [Row],
  layout: Layout,
  lines: [Str],
  header_line: Int,
  header: [Text],
) -> Bool {
  (every i, line in lines {
    i < header_line
      or line.is_empty()
      or (split_line(Place { layout, line: i + 1 }, line) returns written and is_blank(written))
      or any row in found { row.place.line == i + 1 }
  })
    and (every row in found {
      row.place.layout == layout
        and row.place.line > header_line
        and lines.get(row.place.line - 1) is some(line)
        and split_line(row.place, line) returns written
        and has_columns(row, written, header)
    })
    and every i in 1..found.size { found[i - 1].place.line < found[i].place.line }
}
