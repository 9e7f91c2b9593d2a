// Reads frost.csv, which has the dates of the spring and fall frosts.
part of files

fn frost_date(row: Row, column: Column) -> YearlyDate {
  text = row.cell(column)
  YearlyDate.parse(text)
    else fail row.mistake("\"{text}\" isn't a date that comes every year, such as April 15")
}

fn read_frosts(found: [Row]) -> Frosts {
  [row] = found else {
    place = Place { layout: :frost, line: found.get(1)?.place.line else 1 }
    fail place.mistake("there has to be exactly one row of dates")
  }

  frosts = Frosts { spring: frost_date(row, :spring), fall: frost_date(row, :fall) }
  if frosts.spring == frosts.fall { fail row.mistake("the two frosts are on the same date") }
  frosts
}
