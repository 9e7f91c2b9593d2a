import ./helpers { day }

test parse_minutes {
  "0"                    => 0
  "1440"                 => 1440
  "1441"                 => none
  ""                     => none
  "-1"                   => none
  "1.5"                  => none
  "60 minutes"           => none
  "99999999999999999999" => none
}

test When.parse {
  "Monday"                   => :weekday(0)
  "SUNDAY"                   => :weekday(6)
  "2027-04-02"               => :dates(day("2027-04-02"), day("2027-04-02"))
  "2027-04-03 to 2027-04-11" => :dates(day("2027-04-03"), day("2027-04-11"))
  "2027-04-03 TO 2027-04-03" => :dates(day("2027-04-03"), day("2027-04-03"))
  ""                         => none
  "Sat"                      => none
  "Saturdays"                => none
  "Saturday to Sunday"       => none
  "2027-02-29"               => none
  "2027-04-03 to"            => none
  "2027-04-03 - 2027-04-11"  => none
}

test "each weekday's name gives minutes to that day of the week alone" {
  (name, date) = each(
    ("Monday", "2027-01-04"),
    ("Tuesday", "2027-01-05"),
    ("Wednesday", "2027-01-06"),
    ("Thursday", "2027-01-07"),
    ("Friday", "2027-01-08"),
    ("Saturday", "2027-01-09"),
    ("Sunday", "2027-01-10"),
  )

  some(:weekday(weekday)) = When.parse(name) else panic("that's a weekday")
  var free = FreeTime {}
  free.weekdays[weekday] = 90
  for later in -14..=14 {
    expect free.on(day(date) + later) == if later % 7 == 0 { 90 } else { 0 }
  }
}

test "dates replace a weekday's minutes, and where they overlap the smallest counts" {
  var overrides: List<Override> = [
    Override { first: day("2027-04-02"), last: day("2027-04-04"), minutes: 480 },
    Override { first: day("2027-04-04"), last: day("2027-04-05"), minutes: 30 },
  ]

  if each(false, true) { overrides.reverse() }
  free = FreeTime { weekdays: [60; 7], overrides }
  expect List.filled_by(6, i => free.on(day("2027-04-01") + i)) == [60, 480, 480, 30, 30, 60]
}
