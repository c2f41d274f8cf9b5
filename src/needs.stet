// How many volunteers each table needs for the day to finish in time.
import ../share/pace { Pace }
import ../share/times { EpochSecond }
import ../share/values { Headcount, max_headcount }
import ./day { Day }
import ./forecast_spec { Station, is_finish, with_headcounts }
import ./line { Table }
import ./needs_spec { are_just_enough, are_needs, deadline_of, is_in_time, is_late, with_one_fewer }
import ./progress { Progress }
import ./stretch_lemmas { faster_is_no_later }

// The headcounts are in the order of the tables.
pub type Needs = at_least(List<Headcount>) | cannot_finish

// Only the slowest table decides the finish, so each one's need is found by itself.
pub fn of(so_far: Progress) -> Needs {
  claim are_needs(result, so_far.saved)

  spec saved = so_far.saved
  (tables, details) = (so_far.saved.tables, so_far.saved.details)
  all_work = tables.sum(table => table.work())
  deadline = details.second_of(details.ends)
  var headcounts = List<Headcount>()
  for at, table in tables {
    invariant headcounts.size == at
      and every i in 0..at { is_fewest(headcounts[i], tables[i].work(), saved, all_work) }

    needed = fewest_for(table.work(), so_far, all_work, deadline) else {
      prove every other: [Headcount] {
        other.size != tables.size or is_late(with_headcounts(tables, other), saved)
      } by {
        has_same_work(tables, other)
        one_makes_it_late(with_headcounts(tables, other), at, max_headcount, saved, all_work)
      }

      return :cannot_finish
    }

    headcounts.push(needed)
  }

  proof has_same_work(tables, headcounts)
  proof fewest_at_each(with_headcounts(tables, headcounts), saved, all_work)
  :at_least(headcounts)
}

// For a table that has this much of the line's work. It's none if a full table would be too slow.
fn fewest_for(work: Int, so_far: Progress, all_work: Int, deadline: EpochSecond) -> Headcount? {
  spec saved = so_far.saved
  proved require work >= 0 and Int(deadline) == deadline_of(saved)
  claim if result is some(found) {
    is_fewest(found, work, saved, all_work)
  } else {
    work > 0 and is_too_few(max_headcount, work, saved, all_work)
  }

  if work == 0 { return 0 }
  var too_few = 0, enough = Int(max_headcount) + 1
  while too_few + 1 < enough {
    invariant 0 <= too_few < enough <= max_headcount + 1
    invariant is_too_few(too_few, work, saved, all_work)
    invariant enough > max_headcount or is_enough(enough, work, saved, all_work)

    tried = Pace { seconds: work, volunteers: (too_few + enough) / 2 }
    finish = so_far.finish(tried, all_work)
    proof settles_others(Int(finish), tried, saved, all_work)
    if finish.begins() <= deadline { enough = tried.volunteers } else { too_few = tried.volunteers }
  }

  Headcount.of(enough)
}

// ## Proof

spec fn is_fewest(count: Int, work: Int, saved: Day, all_work: Int) -> Bool {
  if work == 0 { return count == 0 }
  count > 0
    and is_enough(count, work, saved, all_work)
    and is_too_few(count - 1, work, saved, all_work)
}

// The day is in time if the line is no slower than this many people are at this work.
spec fn is_enough(count: Int, work: Int, saved: Day, all_work: Int) -> Bool {
  every going: Pace {
    every minute: Int {
      if going.seconds * count <= work * going.volunteers
          and is_finish(minute, saved, all_work, going) {
        minute * 60 <= deadline_of(saved)
      }
    }
  }
}

// The day is late if the line is no faster than that.
spec fn is_too_few(count: Int, work: Int, saved: Day, all_work: Int) -> Bool {
  every going: Pace {
    every minute: Int {
      if work * going.volunteers <= going.seconds * count
          and is_finish(minute, saved, all_work, going) {
        minute * 60 > deadline_of(saved)
      }
    }
  }
}

proof fn settles_others(finish: Int, tried: Pace, saved: Day, all_work: Int) {
  require is_finish(finish, saved, all_work, tried)
  claim if finish * 60 <= deadline_of(saved) {
    is_enough(tried.volunteers, tried.seconds, saved, all_work)
  } else {
    is_too_few(tried.volunteers, tried.seconds, saved, all_work)
  }

  prove every going: Pace {
    every minute: Int {
      if is_finish(minute, saved, all_work, going) {
        (going.seconds * tried.volunteers > tried.seconds * going.volunteers or minute <= finish)
          and (tried.seconds * going.volunteers > going.seconds * tried.volunteers
            or finish <= minute)
      }
    }
  } by {
    faster_is_no_later(minute, finish, saved, all_work, going, tried)
    faster_is_no_later(finish, minute, saved, all_work, tried, going)
  }
}

proof fn has_same_work(tables: [Table], headcounts: [Headcount]) {
  claim if headcounts.size == tables.size {
    with_headcounts(tables, headcounts).sum(it => it.work) == tables.sum(table => table.work())
  }
}

proof fn one_makes_it_late(stations: [Station], at: Int, count: Int, saved: Day, all_work: Int) {
  claim if 0 <= at < stations.size
      and all_work == stations.sum(it => it.work)
      and stations[at].volunteers <= count
      and is_too_few(count, stations[at].work, saved, all_work) {
    is_late(stations, saved)
  }
}

proof fn fewest_at_each(stations: [Station], saved: Day, all_work: Int) {
  require all_work == stations.sum(it => it.work)
  require every it in stations {
    it.work >= 0 and is_fewest(it.volunteers, it.work, saved, all_work)
  }

  claim are_just_enough(stations, saved)

  prove (every it in stations { it.work == 0 }) or is_in_time(stations, saved)
  prove every at in 0..stations.size {
    stations[at].work == 0 or is_late(with_one_fewer(stations, at), saved)
  } by {
    one_makes_it_late(
      with_one_fewer(stations, at),
      at,
      stations[at].volunteers - 1,
      saved,
      all_work,
    )
  }
}
