// A line as a coordinator types it, or pastes it from a spreadsheet. Each step is a name, then a
// comma or a tab, then its seconds. A blank line ends a table.
import ./split
import ./values { Name, Seconds, max_steps, max_tables }

pub data PlannedStep { name: Name, seconds: Seconds }
pub data Mistake { message: Text }

// Returns each table's steps.
pub fn read(text: Str) -> List<List<PlannedStep>> {
  // Each line that isn't blank gives one step, in order.
  claim if succeeds {
    are_steps_of(result.flat_map(steps => steps), text.split('\n').list())
  }

  var tables = List<List<PlannedStep>>(), starts_table = true

  // `lines` would drop a byte order mark, and so change the name of a first step that has one.
  rows = text.split('\n').list()
  for index, row in rows {
    invariant are_steps_of(tables.flat_map(steps => steps), rows[..index])

    if row.is_blank() {
      starts_table = true
      continue
    }

    step = read_step(row) catch Mistake(mistake) {
      fail Mistake { message: "Line {index + 1}: {mistake.message}" }
    }

    if starts_table { tables.push([step]) } else { tables[tables.size - 1].push(step) }
    starts_table = false
  }

  check_size(tables)
  tables
}

spec fn are_steps_of(steps: [PlannedStep], rows: [Str]) -> Bool {
  opaque

  written = rows.filter(row => not row.is_blank())
  steps.size == written.size and every at in 0..steps.size { read_step(written[at]) == steps[at] }
}

fn check_size(tables: [List<PlannedStep>]) {
  if tables.is_empty() { fail Mistake { message: "List at least one step." } }
  if tables.sum(steps => steps.size) > max_steps {
    fail Mistake { message: "A line can have up to {max_steps} steps." }
  }

  if tables.size > max_tables {
    fail Mistake {
      message: "A line can have up to {max_tables} tables, and each blank line starts one.",
    }
  }
}

const example = "as in “Fold the box, 20”."
const ask_for_seconds = "end it with whole seconds after a comma or a tab, {example}"

fn read_step(row: Str) -> PlannedStep {
  parts = cut_seconds(row) else fail Mistake { message: ask_for_seconds }
  if parts.could_be_misread() { fail Mistake { message: ask_for_seconds } }
  PlannedStep {
    name: Name.of(Text(parts.name))
      else fail Mistake { message: "name the step in up to 80 characters, {example}" },
    seconds: Seconds.of(parts.seconds)
      else fail Mistake { message: "a step takes 1 to 3,600 seconds." },
  }
}

// A line, cut at its last comma or tab.
data Parts {
  name: Str,
  separator: Separator,
  seconds: Int,
  has_unit: Bool,  // The seconds are followed by "s" or "seconds".
}

// A comma that's followed by a tab counts as a comma.
type Separator = comma | comma_between_digits | tab

// Returns none unless whole seconds, with or without their unit, are all that's after the cut.
fn cut_seconds(row: Str) -> Parts? {
  at = try row.bytes.find_last_where(byte => byte is ',' | '\t')
  (before, after) = (row[..at + 1].trim(), row[at + 1..].trim())
  without_unit = after.strip_suffix("seconds") else after.strip_suffix("s")
  seconds = try (without_unit else after).trim().parse_digits(10)
  separator: Separator = if not before.ends_with(",") {
    :tab
  } else if row[at] == ',' and at > 0 and row[at - 1].is_digit() and row[at + 1].is_digit() {
    :comma_between_digits
  } else {
    :comma
  }

  name = before.trim_suffix(",").trim()
  Parts { name, separator, seconds, has_unit: without_unit is not none }
}

// Whether the seconds might be only a part of what was meant.
fn Parts.could_be_misread(self) -> Bool {
  // "Tape, 1,200" may mean 1,200 seconds, and "Box 2,20" looks just like it.
  splits_a_number = @separator is :comma_between_digits

  // "Cure for 5 min, 20 s" may mean 320 seconds. That takes a unit on both sides, so "Box 2, 20 s"
  // and "Cure for 5 min, 20" are clear.
  continues_a_time = @has_unit and ends_in_time_words(@name)

  // A spreadsheet's columns "Fold", "10" and "20" may be a name, its minutes and its seconds.
  follows_a_column = @separator is :tab and @name.cut_last('\t').1?.parse_digits(10) is not none

  splits_a_number or continues_a_time or follows_a_column
}

const time_words: List<Text> = [
  "h", "hr", "hrs", "hour", "hours", "m", "min", "mins", "minute", "minutes", "and", "to", "x",
  ":", "+", "-", "–",
]

// Whether the name's last number is followed by something, and that's all time words or periods, as
// in "5 min", "1 hr. and" or "10 to".
fn ends_in_time_words(name: Str) -> Bool {
  last_digit = name.bytes.find_last_where(byte => byte.is_digit()) else return false
  rest = name.bytes[last_digit + 1..].lower_ascii().replace(".", " ")
  not rest.is_empty() and rest.words().list().all(word => time_words.any(it => it.bytes == word))
}

pub fn write(tables: [List<PlannedStep>]) -> Text {
  tables.map(steps => steps.map(step => "{step.name}, {step.seconds}").join("\n")).join("\n\n")
}

// Keeps the steps and their order, and ends the tables where their work is most even. Tables that
// are already that even stay as they are.
pub fn split_evenly(tables: [List<PlannedStep>], table_count: Int) -> List<List<PlannedStep>> {
  steps = tables.flat_map(it => it)
  ends = [0] + split.even(steps.map(step => Int(step.seconds)), table_count)
  evened = List.filled_by(table_count, at => steps[ends[at]..ends[at + 1]].map(step => step))
  if sorted_loads(evened) == sorted_loads(tables) { tables.list() } else { evened }
}

fn sorted_loads(tables: [List<PlannedStep>]) -> List<Int> {
  tables.map(steps => steps.sum(step => Int(step.seconds))).sorted()
}
