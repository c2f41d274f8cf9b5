// What makes a forecast right, in the terms of NOTES.md. None of this file is built, and it calls
// none of the code that it judges, so that one slip can't change both.
import time
import tzdata
import zone { LocalTime, Zone }
import ../share/pace { Pace }
import ../share/values { Headcount }
import ./day { Day, Raise, Stretch, Tally }
import ./forecast { Forecast }
import ./line { Table }

// All that a forecast needs to know of a table. `work` is its seconds for one kit.
pub spec data Station { id: Int, work: Int, volunteers: Int }

pub spec fn station_of(table: Table) -> Station {
  Station {
    id: table.id,
    work: table.steps.sum(step => Int(step.seconds)),
    volunteers: table.volunteers,
  }
}

pub spec fn stations_of(tables: [Table]) -> [Station] { tables.map(table => station_of(table)) }

pub spec fn with_headcounts(tables: [Table], headcounts: [Headcount]) -> [Station] {
  range_list(0, tables.size)
    .map(at => Station { ..station_of(tables[at]), volunteers: headcounts[at] })
}

// Whether this is the forecast for the day's kits, if they're packed by these stations.
pub spec fn is_forecast(predicted: Forecast?, saved: Day, stations: [Station]) -> Bool {
  found = predicted else return not can_run(stations)
  can_run(stations)
    and is_pace(found.pace, stations)
    and found.slowest_ids == ids_working_at(found.pace, stations)
    and Int(found.finish) == shown_at(Int(found.finish_since_1970), saved)
    and is_finish(Int(found.finish_since_1970), saved, stations.sum(it => it.work), found.pace)
}

pub spec fn can_run(stations: [Station]) -> Bool {
  every station in stations { station.work == 0 or station.volunteers > 0 }
}

// A station's load is the pace of a line that has only that station.
pub spec fn is_load(load: Pace?, station: Station) -> Bool {
  if load is some(found) {
    can_run([station]) and is_pace(found, [station])
  } else {
    not can_run([station])
  }
}

// No station has more seconds of work per volunteer than the pace, and one has just that.
pub spec fn is_pace(found: Pace, stations: [Station]) -> Bool {
  (every it in stations { it.work * found.volunteers <= found.seconds * it.volunteers })
    and (found.seconds == 0 or any it in stations {
      it.work == found.seconds and it.volunteers == found.volunteers
    })
}

pub spec fn ids_working_at(found: Pace, stations: [Station]) -> [Int] {
  stations.filter(it => works_at(it, found)).map(it => it.id)
}

// A station with no work and nobody at it takes no time, so it counts as having one volunteer.
pub spec fn works_at(station: Station, found: Pace) -> Bool {
  station.work * found.volunteers == found.seconds * max(station.volunteers, 1)
}

// ## The finish
// Every `second`, `from` and `minute` here is counted from 1970. They're plain Ints, since a
// proof's sums have no limit and the types in share/times.stet do.

// Whether this is the finish, if the line has this pace and work once its stretches have ended.
pub spec fn is_finish(minute: Int, saved: Day, all_work: Int, found: Pace) -> Bool {
  opaque

  from = origin_of(saved, saved.stretches, all_work)
  is_last_minute(minute, from, kits_to_follow(saved), saved.stretches, found, gap_of(saved))
}

// The second that the forecast goes on from, which is its origin. If the line hasn't run yet, it
// first runs once these stretches have ended, and not in the break.
pub spec fn origin_of(saved: Day, stretches: [Stretch], all_work: Int) -> Int {
  ended = end_of(second_at(saved.details.starts, saved), stretches)
  origin_on_record(saved, stretches) else (gap_of(saved).first_outside(ended) + all_work)
}

// The origin is the count or a raise since it, or else when the first kit is done. It isn't on
// record if there's no count and the line didn't run in any of these stretches.
pub spec fn origin_on_record(saved: Day, stretches: [Stretch]) -> Int? {
  if saved.tally is some(tally) { return mark_of(saved, tally, saved.raises).second }
  first_kit_done(second_at(saved.details.starts, saved), stretches, gap_of(saved))
}

pub spec fn kits_to_follow(saved: Day) -> Int {
  tally = saved.tally else return saved.details.kits - 1
  mark_of(saved, tally, saved.raises).left
}

// Just this many kits are left at this second.
pub spec data Mark { second: Int, left: Int }

pub spec fn counted_mark(saved: Day, tally: Tally) -> Mark {
  Mark { second: second_at(tally.at, saved), left: max(saved.details.kits - tally.packed, 0) }
}

pub spec fn mark_of(saved: Day, tally: Tally, raises: [Raise]) -> Mark {
  counted = counted_mark(saved, tally)
  after_raises(counted, raises, saved.details.kits, saved.stretches, gap_of(saved))
}

// If only the kits that a raise added were left by its minute, the line had stood still until then,
// and goes on from there. A raise doesn't count once all that it added is cut from the plan.
pub spec fn after_raises(
  counted: Mark,
  raises: [Raise],
  kits: Int,
  stretches: [Stretch],
  gap: Gap,
) -> Mark {
  claim result == counted or (result.second >= counted.second and result.left > 0)
  claim if stretches.is_empty() { result.left >= counted.left }

  last = raises.last() else return counted
  earlier = after_raises(counted, raises[..raises.size - 1], kits, stretches, gap)
  raised = Mark { second: Int(last.minute) * 60, left: kits - last.kits_before }
  left = left_at(raised.second, earlier.second, earlier.left, stretches, none, gap)
  had_run_out = earlier.second <= raised.second and left.parts <= raised.left * left.per_kit
  if raised.left > 0 and had_run_out { raised } else { earlier }
}

// The first kit is done as long after the line first runs as its steps then take together.
pub spec fn first_kit_done(starts: Int, stretches: [Stretch], gap: Gap) -> Int? {
  last = try stretches.last()
  earlier = stretches[..stretches.size - 1]
  if first_kit_done(starts, earlier, gap) is some(second) { return second }
  began = gap.first_outside(end_of(starts, earlier))
  if last.pace is not none and began < Int(last.until) * 60 { began + last.work } else { none }
}

// Whether the raises are in order, with the line on record until each. It's checked on every save.
pub spec fn are_on_record(raises: [Raise], stretches: [Stretch]) -> Bool {
  every at in 0..raises.size {
    (any it in stretches { raises[at].minute <= it.until })
      and every earlier in 0..at { raises[earlier].minute <= raises[at].minute }
  }
}

// Whether this is the first whole minute by which that many kits have followed the one at `from`.
pub spec fn is_last_minute(
  minute: Int,
  from: Int,
  kits: Int,
  stretches: [Stretch],
  latest: Pace?,
  gap: Gap,
) -> Bool {
  (second, before) = (minute * 60, minute * 60 - 60)
  (from <= second and left_at(second, from, kits, stretches, latest, gap).parts <= 0)
    and (before < from or left_at(before, from, kits, stretches, latest, gap).parts > 0)
}

// The kits that are reckoned to be left at this second, or none before `origin_of`.
pub spec fn reckoned_left(second: Int, saved: Day, all_work: Int, latest: Pace?) -> Fraction? {
  opaque

  from = origin_of(saved, saved.stretches, all_work)
  if second < from or (latest is none and origin_on_record(saved, saved.stretches) is none) {
    return none
  }

  left_at(second, from, kits_to_follow(saved), saved.stretches, latest, gap_of(saved))
}

pub spec data Fraction { parts: Int, per_kit: Int }

// How many kits are left at `second`, of the `kits` that were left at `from`. The line goes through
// each stretch at the pace that it had then, and after them at `latest`, but stops for the gap.
pub spec fn left_at(
  second: Int,
  from: Int,
  kits: Int,
  stretches: [Stretch],
  latest: Pace?,
  gap: Gap,
) -> Fraction {
  claim result.per_kit >= 0 and (kits > 0 or result.parts <= 0)
  claim if second <= from { result == Fraction { parts: kits, per_kit: 1 } }

  began = end_of(from, stretches)
  left = match stretches.last() {
    some(last) =>
      left_at(min(second, began), from, kits, stretches[..stretches.size - 1], last.pace, gap)
    none => Fraction { parts: kits, per_kit: 1 }
  }

  seconds = gap.seconds_outside(began, second)
  if latest is some(going) and seconds > 0 { less_packed(left, seconds, going) } else { left }
}

// Takes away `seconds * volunteers / work` kits.
pub spec fn less_packed(left: Fraction, seconds: Int, going: Pace) -> Fraction {
  Fraction {
    parts: left.parts * going.seconds - left.per_kit * (seconds * going.volunteers),
    per_kit: left.per_kit * going.seconds,
  }
}

// When these stretches have all ended, or `from` if that's later.
pub spec fn end_of(from: Int, stretches: [Stretch]) -> Int {
  claim from <= result and every it in stretches { Int(it.until) * 60 <= result }
  claim from == result or any it in stretches { Int(it.until) * 60 == result }

  last = stretches.last() else return from
  max(end_of(from, stretches[..stretches.size - 1]), Int(last.until) * 60)
}

// Whether "Finish by" comes this many whole minutes after the finish, which is the count once every
// kit is counted.
pub spec fn is_spare(spare: Int?, saved: Day, predicted: Forecast?) -> Bool {
  finish = if saved.tally is some(tally) and tally.packed >= saved.details.kits {
    some(second_at(tally.at, saved).ceil_div(60))
  } else {
    predicted.map(it => Int(it.finish_since_1970))
  }

  (some(minute), some(minutes)) = (finish, spare) else return finish is none and spare is none
  0 <= second_at(saved.details.ends, saved) - (minute + minutes) * 60 < 60
}

// ## The break

// The seconds from `begins` until `ends`. There are none if it doesn't end after it begins.
pub spec data Gap { begins: Int, ends: Int }

// Each of the break's times counts from the beginning of its minute.
pub spec fn gap_of(saved: Day) -> Gap {
  times = saved.details.break_times else return Gap { begins: 0, ends: 0 }
  Gap {
    begins: second_at(times.begins, saved).floor_div(60) * 60,
    ends: second_at(times.ends, saved).floor_div(60) * 60,
  }
}

pub spec fn Gap.has(self, second: Int) -> Bool { @begins <= second < @ends }

pub spec fn Gap.first_outside(self, second: Int) -> Int {
  if @has(second) { @ends } else { second }
}

// Of the seconds between these two, those that come before the gap and those that come after it.
pub spec fn Gap.seconds_outside(self, from: Int, until: Int) -> Int {
  max(min(until, @begins) - from, 0) + max(until - max(from, max(@begins, @ends)), 0)
}

// ## The day's clock

// A time that the clock repeats is the first, and one that it skips moves forward.
pub spec fn second_at(clock: time.TimeOfDay, saved: Day) -> Int {
  opaque

  match zone_of(saved).to_moment(LocalTime { date: saved.details.date, time: clock }) {
    :unique(at) | :ambiguous(at, _) | :skipped(_, at) => at.seconds()
  }
}

// What it shows at this minute, in minutes from the midnight that begins the day.
pub spec fn shown_at(minute: Int, saved: Day) -> Int {
  opaque

  ahead = zone_of(saved).offset_at(Moment.epoch() + 1m * minute).seconds
  (minute * 60 + ahead - saved.details.date.start_of_day().seconds()).floor_div(60)
}

spec fn zone_of(saved: Day) -> Zone {
  if saved.details.zone is some(name) and tzdata.load(name) is some(found) {
    found
  } else {
    Zone.new_utc()
  }
}
