// What makes a seating right, in the terms of NOTES.md. None of this file is built, and it calls
// none of the code that it judges.
import ../share/pace { Pace }
import ../share/values { Headcount }
import ./day { Day }
import ./forecast_spec { is_forecast, station_of, with_headcounts }
import ./line { Table }
import ./seating { Seating }

pub spec fn is_seating(shown: Seating, saved: Day) -> Bool {
  opaque

  (works, present) = (works_at(saved.tables), present_at(saved.tables))
  match shown {
    :too_few => are_too_few(works, present)
    :nobody_moves => is_fastest(present, works, present)
    :better(found) => is_fastest(found.headcounts, works, present)
      and is_forecast(found.forecast, saved, with_headcounts(saved.tables, found.headcounts))
  }
}

pub spec fn works_at(tables: [Table]) -> [Int] { tables.map(table => station_of(table).work) }
pub spec fn present_at(tables: [Table]) -> [Headcount] { tables.map(table => table.volunteers) }

// Whether these are the same people as are present, and no other seating of them would be faster.
// `works` has each table's seconds for one kit.
pub spec fn is_fastest(seated: [Headcount], works: [Int], present: [Headcount]) -> Bool {
  are_same_people(seated, present) and any reached: Pace {
    all_keep_up(seated, works, reached) and every other: [Headcount] {
      not (are_same_people(other, present) and all_beat(other, works, reached))
    }
  }
}

pub spec fn are_too_few(works: [Int], present: [Headcount]) -> Bool {
  every other: [Headcount] {
    not are_same_people(other, present)
      or any at in 0..works.size { works[at] > 0 and other[at] == 0 }
  }
}

pub spec fn are_same_people(seated: [Headcount], present: [Headcount]) -> Bool {
  seated.size == present.size and seated.sum(it => Int(it)) == present.sum(it => Int(it))
}

pub spec fn all_keep_up(seated: [Headcount], works: [Int], goal: Pace) -> Bool {
  every at in 0..works.size { works[at] * goal.volunteers <= goal.seconds * seated[at] }
}

// Nothing is faster than a line that has no work.
pub spec fn all_beat(seated: [Headcount], works: [Int], rival: Pace) -> Bool {
  rival.seconds > 0 and every at in 0..works.size {
    works[at] == 0 or works[at] * rival.volunteers < rival.seconds * seated[at]
  }
}
