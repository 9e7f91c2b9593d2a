// Reads rules.csv, which has each species' jobs.
part of files

// Reads a period, or the word that means there's none. A blank cell is likelier to be an oversight.
fn period_or(word: Str, row: Row, column: Column) -> Period? {
  text = row.cell(column)
  if text.equals_no_case_ascii(word) { return none }
  period = Period.parse(text) else fail row.mistake(
    "{column.heading} is \"{text}\", and should be like \"6 weeks\", or \"{word}\""
  )
  period
}

fn read_seasons(row: Row, frosts: Frosts) -> List<Season> {
  text = row.cell(:season)
  if text.is_empty() { return [] }
  text.lower_ascii().split_text(" or ").map(part => {
    Season.parse(part, frosts) catch e { fail row.mistake("the season \"{part}\" {e.message}") }
  })
}

// Recognizes repotting and heavy pruning anywhere in a name, however they're spaced, hyphenated or
// capitalized. A "repot" that's split has to begin a word, so that "prepare pots" isn't one.
fn always_weakens(job: Str) -> Bool {
  lowered = job.lower_ascii()
  words = lowered.bytes.split_where(byte => not byte.is_letter())
  for i, word in words {
    if word.contains("repot") or words[i..].join("").starts_with("repot") { return true }
  }

  letters = words.join("")
  (letters.contains("heavy") or letters.contains("heavi")) and letters.contains("prun")
}

fn find_job(rules: [Rule], name: Str) -> Size? {
  key = unicode.name_key(name)
  rules.find_where(rule => unicode.name_key(rule.name) == key)
}

// Returns the rules of each species, by the key of its name.
fn read_rules(found: [Row], frosts: Frosts, free: FreeTime?) -> Map<Text, List<Rule>> {
  claim if succeeds {
    every key, rules in result { has_rules(rules, key, found, free is not none) }
  }

  claim if succeeds {
    every _, rules in result { has_needed_recoveries(rules) and has_distinct_jobs(rules) }
  }

  var by_species = Map<Text, List<Rule>>()
  has_time_csv = free is not none
  for _at, row in found {
    invariant every earlier in found[.._at] {
      earlier.get(:species) is some(first) and by_species.has(unicode.name_key(first))
    }

    invariant every key, listed in by_species { has_rules(listed, key, found[.._at], has_time_csv) }
    invariant every _, listed in by_species { has_needed_recoveries(listed) }
    invariant every _, listed in by_species { has_distinct_jobs(listed) }

    species = row.cell(:species)
    name = row.cell(:job)
    if species.is_empty() or name.is_empty() {
      fail row.mistake("a rule needs a species and a job")
    }

    rule = Rule {
      name,
      interval: period_or("as needed", row, :interval),
      seasons: read_seasons(row, frosts),
      recovery: period_or("none", row, :recovery),
      minutes: if has_time_csv { read_minutes(row) } else { 0 },
    }

    if rule.interval is not none and rule.seasons.is_empty() {
      fail row.mistake("\"{name}\" needs a season")
    }

    if always_weakens(name) and rule.recovery is none {
      fail row.mistake("\"{name}\" weakens a tree, so it needs a recovery time")
    }

    // The dates in time.csv come to an end, so only a weekday can promise the job a day.
    if rule.interval is not none
        and free is some(week)
        and week.weekdays.all(minutes => minutes < rule.minutes) {
      needed = rule.minutes.with_noun("minute", "minutes")
      fail row.mistake("\"{name}\" takes {needed}, and time.csv has no weekday with that much time")
    }

    edit rules = by_species.get_or_insert(unicode.name_key(species), [])
    if find_job(rules, name) is not none {
      fail row.mistake("\"{species}\" already has a rule for \"{name}\"")
    }

    prove states(row, rule, has_time_csv)
    rules.push(rule)
  }

  by_species
}
