import server/scenarios
import ../garden { Garden }
import ../helpers { day }
import ../sheet { Mistake }

const time_header = "when,minutes\n"

fn free_time_in(text: Str) -> FreeTime { read_free_time(rows(:time, text)) }

test "free time is read, as a spreadsheet might save it" {
  text = "\u{feff}Minutes,Why, WHEN\r\n90,, sunday \r\n,,\r\n0,away,0226-04-03 To 2027-04-11\r\n"
  expect free_time_in(text) == FreeTime {
    weekdays: [0, 0, 0, 0, 0, 0, 90],
    overrides: [Override { first: day("0226-04-03"), last: day("2027-04-11"), minutes: 0 }],
  }

  expect free_time_in(time_header) == FreeTime {}
}

table BadTime | row: Str                     | message: Str {
  blank       | "Sunday,"                    | "minutes is \"\", and should be a whole number from 0 to 1440"
  too_many    | "2027-04-02,1441"            | "minutes is \"1441\", and should be a whole number from 0 to 1440"
  short_name  | "Sun,60"                     | "when is \"Sun\", and should be like Saturday, 2027-04-02 or 2027-04-03 to 2027-04-11"
  backwards   | "2027-04-03 to 2027-04-02,0" | "\"2027-04-03 to 2027-04-02\" ends before it starts"
  twice       | "SATURDAY,60"                | "SATURDAY is already listed"
}

test "a mistake in the free time is reported with its line" {
  bad = each(BadTime.all)
  expect free_time_in("{time_header}Saturday,{each(0, 60)}\n{bad.row}") fails Mistake {
    file: "time.csv",
    line: 3,
    message: bad.message,
  }
}

test "a backward range is refused" with scenarios {
  garden = Garden {
    rule_rows: "Maple,repot,2 years,spring - 4 weeks to spring + 1 week,8 weeks,60",
    tree_rows: "Amber,Maple",
    time_rows: "Saturday,120\n2027-04-11 to 2027-04-03,0",
  }

  garden.expect_refusal("time.csv, line 3: \"2027-04-11 to 2027-04-03\" ends before it starts")
}
