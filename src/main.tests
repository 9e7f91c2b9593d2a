// The command as a whole: its options, its exit codes and the files that it finds. These tests run
// the real main on a simulated machine, as other files' tests can through garden.tests.
import server/scenarios { CommandResult, move_clock, run_command, write_file }
import ./garden { Garden }
import ./helpers { day }
import ./plain_reader
import ./samples { Sample }

const calendar: [u8] = embed "../example/calendar.txt"

fn with_example(scene: fn(), time_zone: Str = "UTC0") {
  scenarios.run(
    main,
    autostart: false,
    settings: ["TZ={time_zone}"],
    files: [
      ("example/frost.csv", Sample.frost.original),
      ("example/rules.csv", Sample.rules.original),
      ("example/trees.csv", Sample.trees.original),
      ("example/history.csv", Sample.history.original),
    ],
    scene,
  )
}

fn write_contents(contents: files.Contents) {
  write_file("example/frost.csv", contents.frost)
  write_file("example/rules.csv", contents.rules)
  write_file("example/trees.csv", contents.trees)
  write_file("example/history.csv", contents.history)
  if contents.time is some(text) { write_file("example/time.csv", text) }
}

// Runs the command on these files.
pub fn expect_run(contents: files.Contents, options: Str, expected: CommandResult) {
  with_example(() => {
    write_contents(contents)
    expect run_command("example {options}") == expected
  })
}

pub fn refusal(exit_code: u8, message: Str) -> CommandResult {
  CommandResult { exit_code, stderr: "bonsai: {message}\n" }
}

pub fn no_tree_warning(line: Int, species: Str) -> Text {
  "bonsai: rules.csv, line {line}: warning: no tree has the species \"{species}\"\n"
}

test "the example's calendar" with scenarios {
  with_example(() => {
    expect run_command("example --today 2027-01-06")
      == CommandResult { stdout: calendar.utf8_lossy() }
  })
}

test "--months sets the calendar's last day" with scenarios {
  with_example(() => {
    expect run_command("example --today 2027-01-06 --months 1").stdout
      .starts_with("Bonsai calendar, 2027-01-06 to 2027-02-05\n")
  })
}

test "today is the local date" with scenarios {
  (time_zone, today) = each(("UTC0", "2090-01-06"), ("JST-9", "2090-01-07"))
  with_example(time_zone: time_zone, scene: () => {
    evening = time.parse("2090-01-06T20:00:00Z") else panic("that's a time")
    move_clock(evening - Clock.now())
    expect run_command("example").stdout.starts_with("Bonsai calendar, {today} to")
  })
}

test "a mistake in the files prints no calendar" with scenarios {
  with_example(() => {
    write_file("example/history.csv", "date,tree,job\n2026-04-01,Old Rde,repot\n")
    expect run_command("example --today 2027-01-06")
      == refusal(1, "history.csv, line 2: trees.csv has no tree called \"Old Rde\"")
  })
}

test "a job that can't be given a day is reported" with scenarios {
  with_example(() => {
    write_file(
      "example/history.csv",
      "date,tree,job\n9997-03-25,Old Red,repot\n9998-11-08,Old Red,heavy prune\n",
    )
    expect run_command("example --today 9999-06-01 --months 1")
      == refusal(1, "\"Old Red\" has no clear day for \"repot\" before the year 10000")
  })
}

test "a job that time.csv leaves no day for is reported" with scenarios {
  garden = Garden {
    rule_rows: "Maple,wire,1 year,all year,none,60",
    tree_rows: "Amber,Maple\nBough,Maple",
    time_rows: "Saturday,60\n9999-01-03 to 9999-12-31,0",
    today: "9999-01-01",
    months: 1,
  }

  message = "\"Bough\" has no clear day with enough free time for \"wire\" before the year 10000"
  garden.expect_refusal(message)
}

test "a missing file or a wrong option exits with 2" with scenarios {
  with_example(() => {
    expect run_command("other") == refusal(2, "other/frost.csv: no such file or folder")
    expect run_command("example --months 0")
      == refusal(2, "--months must be at least 1 (see --help)")
    expect run_command("example --months 999999")
      == refusal(2, "the calendar would reach the year 10000")
  })
}

test "a missing history.csv isn't taken for no history" with scenarios {
  with_example(() => {
    for sample in [Sample.frost, :rules, :trees] {
      write_file("example/new/{sample.file}", sample.original)
    }

    expect run_command("example/new --today 2027-01-06")
      == refusal(2, "example/new/history.csv: no such file or folder")
  })
}

test "a time.csv that can't be read exits with 2" with scenarios {
  with_example(() => {
    damaged: List<u8> = [0xff]
    (path, reason) = each(("time.csv", "it isn't UTF-8 text"), ("time.csv/inside", "it's a folder"))
    write_file("example/{path}", damaged)
    expect run_command("example --today 2027-01-06") == refusal(2, "example/time.csv: {reason}")
  })
}

test "a damaged file is planned from in full, or refused" (sample: Sample, position: u16, byte: u8?)
    with scenarios {
  damaged = sample.damaged(Int(position) % sample.original.size, byte)
  (today, last) = (day("2027-01-06"), day("2028-01-05"))
  with_example(() => {
    write_contents(sample.replaced_by(sample.text()))
    write_file("example/{sample.file}", damaged)
    ran = run_command("example --today 2027-01-06")
    if damaged.utf8() is none {
      expect ran.exit_code == 2 and ran.stdout == ""
    } else if plain_reader.read(sample.replaced_by(damaged.utf8_lossy()), today) is some(all) {
      expect ran == CommandResult {
        stdout: report.calendar(plan_trees(all, today, last), today, last),
        stderr: all.treeless.map(species => no_tree_warning(species.line, species.name)).join(""),
      }
    } else {
      expect ran.exit_code == 1 and ran.stdout == "" and ran.stderr.contains(".csv, line ")
    }
  })
}
