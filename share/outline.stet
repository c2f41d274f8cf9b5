// A line as a coordinator types it, or pastes it from a spreadsheet. Each step is a name, then a
// comma or a tab, then its seconds. A blank line ends a table.
import ./split
import ./values { Name, Seconds, max_steps, max_tables }

pub data PlannedStep { name: Name, seconds: Seconds }
pub data Mistake { message: Text }

// Returns each table's steps.
pub fn read(text: Str) -> List<List<PlannedStep>> {
  // Each line that isn't blank gives one step, in order.
  claim if succeeds {
    are_steps_of(result.flat_map(steps => steps), text.split('\n').list())
  }

  var tables = List<List<PlannedStep>>(), starts_table = true

  // `lines` would drop a byte order mark, and so change the name of a first step that has one.
  rows = text.split('\n').list()
  for index, row in rows {
    invariant are_steps_of(tables.flat_map(steps => steps), rows[..index])

    if row.is_blank() {
      starts_table = true
      continue
    }

    step = read_step(row) catch Mistake(mistake) {
      fail Mistake { message: "Line {index + 1}: {mistake.message}" }
    }

    if starts_table { tables.push([step]) } else { tables[tables.size - 1].push(step) }
    starts_table = false
  }

  check_size(tables)
  tables
}

spec fn are_steps_of(steps: [PlannedStep], rows: [Str]) -> Bool {
  opaque

  written = rows.filter(row => not row.is_blank())
  steps.size == written.size and every at in 0..steps.size { read_step(written[at]) == steps[at] }
}

fn check_size(tables: [List<PlannedStep>]) {
  if tables.is_empty() { fail Mistake { message: "List at least one step." } }
  if tables.sum(steps => steps.size) > max_steps {
    fail Mistake { message: "A line can have up to {max_steps} steps." }
  }

  if tables.size > max_tables {
    fail Mistake {
      message: "A line can have up to {max_tables} tables, and each blank line starts one.",
    }
  }
}

const example = "as in “Fold the box, 20”."

fn read_step(row: Str) -> PlannedStep {
  (words, number) = cut_seconds(row)
    else fail Mistake { message: "end it with whole seconds after a comma or a tab, {example}" }
  PlannedStep {
    name: Name.of(Text(words))
      else fail Mistake { message: "name the step in up to 80 characters, {example}" },
    seconds: Seconds.of(number) else fail Mistake { message: "a step takes 1 to 3,600 seconds." },
  }
}

// Returns what's before the last comma or tab, and the seconds that are all that's after it.
fn cut_seconds(row: Str) -> (Str, Int)? {
  mark = try row.bytes.find_last_where(byte => byte is ',' | '\t')
  written = row[mark + 1..].trim()
  digits = (written.strip_suffix("seconds") else written.strip_suffix("s") else written).trim()
  number = try digits.parse_digits(10)

  // This comma could be part of a number, as in 1,200.
  if row[mark] == ',' and mark > 0 and row[mark - 1].is_digit() and row[mark + 1].is_digit() {
    return none
  }

  name = row[..mark + 1].trim().trim_suffix(",").trim()
  if ends_in_a_time(name) and not is_set_apart(name, row.trim().bytes[name.size..]) { return none }
  (name, number)
}

// A comma or a tab marks the end of a name, but not in "1 minute, 30 seconds", or between two
// columns of numbers.
fn is_set_apart(name: Str, rest: [u8]) -> Bool {
  if rest.ends_with("s") and name.bytes.last()?.is_digit() != true { return false }
  rest.has(',') or (rest.has('\t') and name.cut_last('\t').1?.parse_digits(10) is none)
}

const time_words: List<Text> = [
  "h", "hr", "hrs", "hour", "hours", "m", "min", "mins", "minute", "minutes", "and", "to", "x",
  ":", "+", "-", "–",
]

// Whether a number that came next could be the rest of a time, as in "1 min 30" or "1 200".
fn ends_in_a_time(name: Str) -> Bool {
  last_digit = name.bytes.find_last_where(byte => byte.is_digit()) else return false
  rest = name.bytes[last_digit + 1..].lower_ascii().replace(".", " ")
  rest.words().list().all(word => time_words.any(it => it.bytes == word))
}

pub fn write(tables: [List<PlannedStep>]) -> Text {
  tables.map(steps => steps.map(step => "{step.name}, {step.seconds}").join("\n")).join("\n\n")
}

// Keeps the steps and their order, and ends the tables where their work is most even. Tables that
// are already that even stay as they are.
pub fn split_evenly(tables: [List<PlannedStep>], table_count: Int) -> List<List<PlannedStep>> {
  steps = tables.flat_map(it => it)
  ends = [0] + split.even(steps.map(step => Int(step.seconds)), table_count)
  evened = List.filled_by(table_count, at => steps[ends[at]..ends[at + 1]].map(step => step))
  if sorted_loads(evened) == sorted_loads(tables) { tables.list() } else { evened }
}

fn sorted_loads(tables: [List<PlannedStep>]) -> List<Int> {
  tables.map(steps => steps.sum(step => Int(step.seconds))).sorted()
}
