import ../helpers { north }
import ../sheet { Mistake }

fn frosts_in(text: Str) -> Frosts { read_frosts(rows(:frost, text)) }

test "frost dates are read, as a spreadsheet might save them" {
  expect frosts_in("\u{feff}Town, Fall ,Spring\r\nHome,20 Oct, April 15\r\n,,\r\n") == north
}

table BadFrosts | text: Str                  | line: Int | message: Str {
  empty         | ""                         | 1         | "there's no \"spring\" column"
  no_column     | "spring\nApril 15"         | 1         | "there's no \"fall\" column"
  no_row        | "spring,fall"              | 1         | "there has to be exactly one row of dates"
  two_rows      | "spring,fall\na,b\nc,d"    | 3         | "there has to be exactly one row of dates"
  same          | "spring,fall\nMay 1,1 May" | 2         | "the two frosts are on the same date"
  numbers       | "spring,fall\n\n4/5,1 May" | 3         | "\"4/5\" isn't a date that comes every year, such as April 15"
}

test "a mistake in the frost dates is reported with its line" {
  bad = each(BadFrosts.all)
  expect frosts_in(bad.text) fails Mistake {
    file: "frost.csv",
    line: bad.line,
    message: bad.message,
  }
}
