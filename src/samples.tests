// The days that tests are made of, as plain values. For one on a running server, see crew.tests.
import time
import ./day { BreakTimes, Day, Details }
import ./line { Step, Table }
import ./planning { NewDay }

pub fn clock(hour: Int, minute: Int) -> time.TimeOfDay {
  time.TimeOfDay { hour, minute, second: 0, ms: 0 }
}

pub fn with_break(details: Details, begins: time.TimeOfDay, ends: time.TimeOfDay) -> Details {
  Details { ..details, break_times: BreakTimes { begins, ends } }
}

pub fn step(id: Int, seconds: Int) -> Step { Step { id, name: "Step {id}", seconds } }

// ## The sample day

// Scenes start on March 1, 2027, which is five days before this.
pub fn sample_details() -> Details {
  Details {
    title: "Spring kits",
    place: "Eastside gym",
    date: time.Date { year: 2027, month: 3, day: 6 },
    kits: 601,
    starts: clock(9, 0),
    ends: clock(12, 0),
    zone: "UTC",
  }
}

// The first table has 30 seconds of work, the second 60 and the third 24.
pub fn sample_plan() -> NewDay {
  NewDay {
    details: sample_details(),
    steps: "Fold, 20\nLine, 10\n\nSoap, 15\nNote, 45\n\nSeal, 24",
  }
}

// Ann's table has steps 11 and 12, Bo's has 13 and 14, and Cy's has 15.
pub fn sample_day() -> Day {
  Day {
    details: sample_details(),
    tables: [
      staffed(1, "ann", 2, [step(11, 20), step(12, 10)]),
      staffed(2, "bo", 3, [step(13, 15), step(14, 45)]),
      staffed(3, "cy", 4, [step(15, 24)]),
    ],
    next_id: 20,
  }
}

fn staffed(id: Int, captain: Str, volunteers: Int, steps: List<Step>) -> Table {
  Table { id, name: "Table {id}", captain_id: Text(captain), volunteers, steps }
}

// ## The day in Chicago

// It's on the date on which scenes start.
pub fn chicago_details() -> Details {
  Details {
    title: "Care kits",
    place: "",
    date: time.Date { year: 2027, month: 3, day: 1 },
    kits: 901,
    starts: clock(9, 0),
    ends: clock(15, 0),
    zone: "America/Chicago",
  }
}

pub fn lunch_details() -> Details { with_break(chicago_details(), clock(12, 0), clock(12, 45)) }

// The pace is 20 seconds, the first kit is done at 9:01:20, and the finish is 14:02.
pub fn chicago_day() -> Day {
  tables = [
    Table { id: 1, name: "Table 1", volunteers: 3, steps: [step(2, 20), step(3, 40)] },
    Table { id: 4, name: "Table 2", volunteers: 2, steps: [step(5, 20)] },
  ]
  Day { details: chicago_details(), tables, next_id: 6 }
}

// One table has one step of this many seconds.
pub fn one_table_day(details: Details, seconds: Int, volunteers: Int) -> Day {
  Day { details, tables: [Table { id: 1, name: "Table 1", volunteers, steps: [step(2, seconds)] }] }
}

// ## Drawn days

pub type ZeroToThree = Int where 0 <= it <= 3
pub type ZeroToFour = Int where 0 <= it <= 4
pub type OneToFour = Int where 1 <= it <= 4
pub type OneToNine = Int where 1 <= it <= 9
pub type OneToTwelve = Int where 1 <= it <= 12

pub data SmallTable { volunteers: OneToFour, seconds: List<OneToTwelve> } where seconds.size <= 3
pub type SmallLine = List<SmallTable> where 1 <= it.size <= 4

pub fn day_of(tables: [SmallTable]) -> Day {
  var made = Day { details: sample_details() }
  for at, small in tables {
    var table = Table { id: made.new_id(), name: "Table {at + 1}", volunteers: small.volunteers }
    for seconds in small.seconds { table.steps.push(step(made.new_id(), seconds)) }
    made.tables.push(table)
  }

  made
}
