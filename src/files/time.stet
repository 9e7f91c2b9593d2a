// Reads time.csv, which has the grower's free time.
part of files

fn read_minutes(row: Row) -> Minutes {
  text = row.cell(:minutes)
  free_time.parse_minutes(text)
    else fail row.mistake("minutes is \"{text}\", and should be a whole number from 0 to 1440")
}

fn read_free_time(found: [Row]) -> FreeTime {
  // Every row counts, and there's no other free time.
  claim if succeeds { has_free_time(result, found) }

  var free = FreeTime {}, is_listed = [false; 7]
  for _at, row in found {
    invariant has_free_time(free, found[.._at])
    invariant every earlier in found[.._at] {
      every weekday in 0..7 {
        is_listed[weekday] or not offers(earlier, :weekday(weekday), free.weekdays[weekday])
      }
    }

    when = row.cell(:when)
    parsed = When.parse(when) else fail row.mistake(
      "when is \"{when}\", and should be like Saturday, 2027-04-02 or 2027-04-03 to 2027-04-11"
    )

    minutes = read_minutes(row)
    match parsed {
      :weekday(weekday) => {
        if is_listed[weekday] { fail row.mistake("{when} is already listed") }
        is_listed[weekday] = true
        free.weekdays[weekday] = minutes
      }
      :dates(first, last) => {
        if last < first { fail row.mistake("\"{when}\" ends before it starts") }
        free.overrides.push(Override { first, last, minutes })
      }
    }
  }

  free
}
