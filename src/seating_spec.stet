// What makes a seating right, in the terms of NOTES.md. None of this file is built, and it calls
// none of the code that it judges.
import ../share/pace { Pace }
import ../share/values { Headcount }
import ./day { Day }
import ./forecast { Forecast }
import ./forecast_spec { Station, is_forecast, station_of, stations_of, with_headcounts }
import ./line { Table }
import ./outcomes { Outcome }
import ./seating { Basis, Seating }
import ./transfers { Transfer }

pub spec fn is_seating(shown: Seating, saved: Day) -> Bool {
  opaque

  (works, present) = (works_at(saved.tables), present_at(saved.tables))
  match shown {
    :too_few => are_too_few(works, present)
    :nobody_moves => is_fastest(present, works, present)
    :better(found) => is_fastest(found.headcounts, works, present)
      and is_basis(found.basis, saved.tables)
      and is_forecast(found.forecast, saved, with_headcounts(saved.tables, found.headcounts))
  }
}

pub spec fn is_basis(seen: [Basis], tables: [Table]) -> Bool {
  seen.size == tables.size and every at in 0..tables.size {
    seen[at].table_id == tables[at].id
      and seen[at].work == station_of(tables[at]).work
      and seen[at].volunteers == tables[at].volunteers
  }
}

pub spec fn works_at(tables: [Table]) -> [Int] { tables.map(table => station_of(table).work) }
pub spec fn present_at(tables: [Table]) -> [Headcount] { tables.map(table => table.volunteers) }

// Whether these are the same people as are present, and no other seating of them would be faster.
// `works` has each table's seconds for one kit.
pub spec fn is_fastest(seated: [Headcount], works: [Int], present: [Headcount]) -> Bool {
  are_same_people(seated, present) and any reached: Pace {
    all_keep_up(seated, works, reached) and every other: [Headcount] {
      not (are_same_people(other, present) and all_beat(other, works, reached))
    }
  }
}

pub spec fn are_too_few(works: [Int], present: [Headcount]) -> Bool {
  every other: [Headcount] {
    not are_same_people(other, present)
      or any at in 0..works.size { works[at] > 0 and other[at] == 0 }
  }
}

pub spec fn are_same_people(seated: [Headcount], present: [Headcount]) -> Bool {
  seated.size == present.size and seated.sum(it => Int(it)) == present.sum(it => Int(it))
}

pub spec fn all_keep_up(seated: [Headcount], works: [Int], goal: Pace) -> Bool {
  every at in 0..works.size { works[at] * goal.volunteers <= goal.seconds * seated[at] }
}

// Nothing is faster than a line that has no work.
pub spec fn all_beat(seated: [Headcount], works: [Int], rival: Pace) -> Bool {
  rival.seconds > 0 and every at in 0..works.size {
    works[at] == 0 or works[at] * rival.volunteers < rival.seconds * seated[at]
  }
}

// ## Transfers

pub spec fn people_at(tables: [Table]) -> Int { tables.sum(table => Int(table.volunteers)) }

pub spec fn after_transfer(tables: [Table], from: Int, to: Int, count: Int) -> [Station] {
  stations = stations_of(tables)
  stations
    .with_item_at(from, Station { ..stations[from], volunteers: stations[from].volunteers - count })
    .with_item_at(to, Station { ..stations[to], volunteers: stations[to].volunteers + count })
}

// Whether this transfer would lead to this outcome, which is none if there's no room.
pub spec fn is_outcome(shown: Outcome?, transfer: Transfer, saved: Day) -> Bool {
  opaque

  from = line.position_of(saved.tables, transfer.giver_id) else return false
  to = line.position_of(saved.tables, transfer.receiver_id) else return false
  found = shown else return saved.tables[to].volunteers + transfer.count > 500
  is_forecast(found.forecast, saved, after_transfer(saved.tables, from, to, transfer.count))
}

// Whether the forecast for the day `after` this transfer is the one that it was said to lead to.
pub spec fn keeps_promise(transfer: Transfer, saved: Day, after: Day) -> Bool {
  opaque

  from = line.position_of(saved.tables, transfer.giver_id) else return false
  to = line.position_of(saved.tables, transfer.receiver_id) else return false
  carries_on(saved, after, after_transfer(saved.tables, from, to, transfer.count))
}

// Whether `after` has the forecast that `saved` would have with these stations.
pub spec fn carries_on(saved: Day, after: Day, stations: [Station]) -> Bool {
  opaque

  every predicted: Forecast? {
    is_forecast(predicted, after, stations_of(after.tables))
      == is_forecast(predicted, saved, stations)
  }
}

pub proof fn only_headcounts_differ(saved: Day, after: Day, stations: [Station]) {
  require identical(stations_of(after.tables), stations)
  require identical(after, Day {
    ..saved,
    tables: after.tables,
    step_offers: after.step_offers,
    volunteer_offers: after.volunteer_offers,
  })

  claim carries_on(saved, after, stations)
}
