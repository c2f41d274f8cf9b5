import ./split { every_split }

fn planned(name: Str, seconds: Int) -> PlannedStep { PlannedStep { name, seconds } }

fn mistake_in(text: Str) -> Text {
  _ = read(text) catch mistake { return mistake.message }
  ""
}

const how_to_end = "end it with whole seconds after a comma or a tab, as in “Fold the box, 20”."

test "a step may be typed in several ways, or pasted from a spreadsheet" {
  row = each(
    "Add 2 socks, 20",
    "Add 2 socks,20",
    "Add 2 socks\t20\r\n",
    " Add 2 socks , 20 s",
    "Add 2 socks, 20 seconds",
  )
  expect read(row) == [[planned("Add 2 socks", 20)]]
}

test "whatever comes before the last comma or tab is the name" {
  name = each("Fold", "Box 2", "Cure for 5 min", "Fold, tape and label")
  expect read("{name}, 20") == [[planned(name, 20)]]
}

test "any run of blank lines ends a table" {
  expect read("\nFold, 5\nTape, 6\n\n \nCafé, 7\n\n")
    == [[planned("Fold", 5), planned("Tape", 6)], [planned("Café", 7)]]
}

test "a time that isn't plain seconds is refused, and not misread" {
  row = each("Tape", "Tape 1:30", "Tape, 1.5", "Tape, 1,200", "Tape, -5", "Tape 2 min", "20", "é5")
  expect mistake_in("Fold, 5\n\n{row}") == "Line 3: {how_to_end}"
}

test "minutes and seconds aren't read as just the seconds" {
  expect mistake_in(each("Write a note, 1 min 30 s", "Write a note\t1\t30"))
    == "Line 1: {how_to_end}"
}

test "a line is refused unless just its seconds follow a comma or a tab" {
  row = each(
    "Write a note, 1 min & 30 s",
    "Write a note, one minute 30 seconds",
    "Note, 20 or 30",
    "Table 1",
    "Fold 20",
    "Fold - 20",
    "Fold: 20s",
    "Fold, 20 sec",
    "Box, 2\t",
    "Tape, 1,200",
    "Write a note, 1 minute, 30 seconds",
  )
  expect mistake_in("Fold, 20\n\n{row}") == "Line 3: {how_to_end}"
}

test "a line is refused if its seconds could be the end of a longer number or time" {
  row = each("Box 2,20", "Cure for 5 min, 20 s", "Step 1., 20 s", "Fold\t10\t20")
  expect mistake_in(row) == "Line 1: {how_to_end}"
}

test "a name may end in a number, and keeps its quotes" {
  (row, name) = each(
    ("Box 2, 20 s", "Box 2"),
    ("Box 2\t20", "Box 2"),
    ("Fold\t10,\t20", "Fold\t10"),
    ("Add 2 socks, 20 s", "Add 2 socks"),
    (`"Fold, tape",20`, `"Fold, tape"`),
  )
  expect read(row) == [[planned(name, 20)]]
}

// Ways in which someone might write this many seconds.
fn ways_to_write(total: Int) -> List<Text> {
  (minutes, rest) = (total / 60, total % 60)
  [
    "{minutes} min {rest} s",
    "{minutes} Min. {rest}",
    "{minutes}m {rest}s",
    "{minutes} minutes and {rest} seconds",
    "{minutes} minutes, {rest} seconds",
    "{minutes}:{rest.zero_pad(2)}",
    "{minutes}: {rest.zero_pad(2)}",
    "{total / 3_600} h {total % 3_600} s",
    "{total - 1} + 1",
    "1 to {total}",
    "1 - {total}",
    "{total} x 1",
    total.with_commas(),
    total.with_commas().replace(",", " "),
  ]
}

test "however a time is written, the step is read whole or refused" (total: Seconds) {
  for name in ["Tape", "Add 2 socks", "Box 2", "Cure for 5 min"] {
    for gap in [", ", "\t"] {
      expect read("{name}{gap}{total}") == [[planned(name, total)]]
    }

    for gap in [", ", "\t", " "] {
      for written in ways_to_write(total) {
        tables = read("{name}{gap}{written}") catch _ { continue }
        expect tables == [[planned(name, total)]]
      }
    }
  }
}

const pieces: List<Text> = [
  ",", "\t", " ", ", ", "20", "1", "s", "seconds", "Fold", "é", "min", "one", "&", "or", "-", ":",
]

type Piece = Int where 0 <= it < pieces.size
type Pieces = List<Piece> where it.size <= 4

fn joined(drawn: [Piece]) -> Text { drawn.map(it => pieces[it]).join("") }

// Few lines that are drawn whole would be taken, so each also has a number near its end.
test "a step has just the seconds after its line's last comma or tab" (
  before: Pieces,
  number: Seconds,
  after: Pieces,
) {
  for gap in pieces {
    for end in 0..=after.size {
      row = "A{joined(before)}{gap}{number}{joined(after[..end])}"
      step = copy (read(row) catch _ { continue })[0][0]
      written = row.replace("\t", ",").cut_last(',').1?.replace(" ", "")
      expect ["", "s", "seconds"].any(unit => written == "{step.seconds}{unit}")
    }
  }
}

test "the limits are explained" {
  expect mistake_in(" \n") == "List at least one step."
  expect mistake_in(each("Tape, 0", "Tape, 3601")) == "Line 1: a step takes 1 to 3,600 seconds."
  expect mistake_in(", 5")
    == "Line 1: name the step in up to 80 characters, as in “Fold the box, 20”."
  expect mistake_in("Tape, 3600\n".repeat(100)) == ""
  expect mistake_in("Tape, 1\n".repeat(101)) == "A line can have up to 100 steps."
  expect mistake_in("Tape, 1\n\n".repeat(30)) == ""
  expect mistake_in("Tape, 1\n\n".repeat(31)).starts_with("A line can have up to 30 tables")
}

test "a first step keeps a byte order mark that was pasted into its name" {
  expect read("\u{feff}a, 1") == [[planned("\u{feff}a", 1)]]
}

test "a step that's written out reads back, but for spaces around its name" (step: PlannedStep) {
  expect read(write([[step], [step]])).flat_map(it => it).map(it => (Text(it.name), it.seconds))
    == List.filled(2, (Text(step.name.trim()), step.seconds))
}

type Lengths = List<Seconds> where 1 <= it.size <= 4
type SmallOutline = List<Lengths> where 1 <= it.size <= 6

test "each step is read into the table that it's listed under" (lengths: SmallOutline) {
  tables = lengths.map(table => table.map(seconds => planned("Tape {seconds % 2}", seconds)))
  expect read(write(tables)) == tables
}

// ## Evening out the work

fn tables_of(lengths: [List<Int>]) -> List<List<PlannedStep>> {
  lengths.map(table => table.map(seconds => planned("Tape", seconds)))
}

fn work_after(lengths: [List<Int>], table_count: Int) -> List<Int> {
  split_evenly(tables_of(lengths), table_count).map(steps => steps.sum(it => Int(it.seconds)))
}

test "the tables after the busiest are evened out too" {
  lengths: List<List<Int>> = each([[10, 10, 10, 10], [40], [60]], [[10, 10], [10, 10, 40], [60]])
  expect work_after(lengths, 3) == [40, 40, 60]
  expect work_after(lengths, 4) == [20, 20, 40, 60]
  expect work_after(lengths, 2) == [80, 60]
}

test "tables that are already as even as they can be stay as they are" {
  expect work_after([[10], [10, 10]], 2) == [10, 20]
  expect work_after([[10, 10], [10]], 2) == [20, 10]
}

type Short = Int where 1 <= it <= 9
type ShortTable = List<Short> where 1 <= it.size <= 3
type ShortOutline = List<ShortTable> where 1 <= it.size <= 4

// The tables' work, from the busiest down. Of two such lists, the lesser is the more even.
fn ranked(lengths: [List<Int>]) -> List<Int> { lengths.map(it => it.sum()).sorted().reversed() }

fn cut_at(ends: [Int], seconds: [Int]) -> List<List<Int>> {
  List.filled_by(
    ends.size,
    at => seconds[(if at == 0 { 0 } else { ends[at - 1] })..ends[at]].list(),
  )
}

test "no split is more even than the one that's made, and one that's as even stays" (
  drawn: ShortOutline,
) {
  lengths = drawn.map(table => table.map(it => Int(it)))
  seconds = lengths.flat_map(it => it)
  for count in max(lengths.size - 1, 1)..=min(lengths.size + 1, seconds.size) {
    made = split_evenly(tables_of(lengths), count).map(steps => steps.map(it => Int(it.seconds)))
    most_even = every_split(seconds.size, count).map(ends => ranked(cut_at(ends, seconds))).min()
    expect made.flat_map(it => it) == seconds and ranked(made) == most_even
    if ranked(lengths) == most_even { expect made == lengths }
  }
}
