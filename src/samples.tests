// Good files of each kind, for tests to damage or rearrange one at a time.
import ./files { Collection, Contents }
import ./helpers { day }

const frost: [u8] = embed "../example/frost.csv"
const rules: [u8] = embed "../example/rules.csv"
const trees: [u8] = embed "../example/trees.csv"
const history: [u8] = embed "../example/history.csv"

// The example's rules, for a grower who has this time.csv.
const timed_rules: [u8] = """
  species,job,every,season,recovery,minutes
  Japanese maple,repot,2 years,spring - 4 weeks to spring + 1 week,8 weeks,120
  Japanese maple,heavy prune,3 years,fall + 1 week to fall + 5 weeks,6 months,45
  Japanese maple,feed,8 weeks,spring + 4 weeks to fall - 4 weeks,none,0
  Juniper,repot,3 years,spring - 2 weeks to spring + 4 weeks,3 months,90
  Juniper,heavy prune,2 years,spring - 6 weeks to spring or fall - 6 weeks to fall,4 months,60
  Juniper,wire,1 year,fall to spring - 4 weeks,none,100
  Juniper,trunk bend,as needed,,1 year,1440

  """

const weekends: [u8] = """
  when,minutes
  Saturday,120
  Sunday,90
  2027-04-02,480
  2027-04-03 to 2027-04-11,0

  """

const skip_trees: [u8] = """
  tree,species,skip
  Old Red,Japanese maple,heavy prune; feed
  Twin,Japanese maple,
  Cascade,Juniper,Wire;trunk bend;

  """

pub table Sample | file: Str     | original: [u8] {
  frost          | "frost.csv"   | frost
  rules          | "rules.csv"   | rules
  trees          | "trees.csv"   | trees
  history        | "history.csv" | history
  timed_rules    | "rules.csv"   | timed_rules
  weekends       | "time.csv"    | weekends
  skip_trees     | "trees.csv"   | skip_trees
}

pub fn Sample.text(self) -> Text { @original.utf8_lossy() }

// Returns the example's files, with `text` in place of this sample. The timed rules and the
// weekends need each other.
pub fn Sample.replaced_by(self, text: Str) -> Contents {
  example = Contents {
    frost: Sample.frost.text(),
    rules: Sample.rules.text(),
    trees: Sample.trees.text(),
    history: Sample.history.text(),
  }

  match self {
    :frost => Contents { ..example, frost: text }
    :rules => Contents { ..example, rules: text }
    :trees | :skip_trees => Contents { ..example, trees: text }
    :history => Contents { ..example, history: text }
    :timed_rules => Contents { ..example, rules: text, time: Sample.weekends.text() }
    :weekends => Contents { ..example, rules: Sample.timed_rules.text(), time: Text(text) }
  }
}

pub fn Sample.read_as(self, text: Str) -> Collection {
  files.read_collection(@replaced_by(text), day("2027-01-06"))
}

// Replaces one byte, or with none, cuts the file off there.
pub fn Sample.damaged(self, index: Int, byte: u8?) -> List<u8> {
  var bytes = copy @original
  if byte is some(replacement) { bytes[index] = replacement } else { bytes.truncate(index) }
  bytes
}

// Adds a column at `position`, which has these cells on these lines, and is blank on the others.
pub fn Sample.with_column(self, position: Size, notes: [(Int, Str)], comma: Str = ",") -> Text {
  var text = ""
  for i, line in @text().lines() {
    var cells = line.split(',').map(cell => Text(cell))
    note = notes.first_where(((at, _)) => at == i)?.1 else ""
    cells.insert(position, note)

    // A quote only opens a cell if there's no space before it.
    text += "{cells.join(comma).replace(", \"", ",\"")}\n"
  }

  text
}

pub fn Sample.line_count(self) -> Size { @text().lines().size }

pub fn Sample.column_count(self) -> Size { @text().lines()[0].count(",") + 1 }

// Adds a column on each side, and some blank lines above the header.
pub fn Sample.between_columns(self, left: Str, right: Str, blank_lines: Size) -> Text {
  lines = @text().lines()
  "\n".repeat(blank_lines)
    + "{left},{lines[0]},{right}\n"
    + lines[1..].map(line => "x,{line},y\n").join("")
}
