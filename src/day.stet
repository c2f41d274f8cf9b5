// One packing day, as it's saved.
import calls
import time
import tzdata
import zone { LocalTime, Zone }
import server/store
import ../share/pace { Pace }
import ../share/times { ClockMinute, EpochMinute, EpochSecond }
import ../share/values { Kits, Name, Place }
import ./forecast
import ./line { Table }
import ./offer { Offer, StepTerms, VolunteerTerms }

pub data Details {
  title: Name,
  place: Place,
  date: time.Date,
  kits: Kits,
  starts: time.TimeOfDay,
  ends: time.TimeOfDay,
  zone: Text? = none,  // Such as "America/Chicago". Only a day from an earlier release has none.
  break_times: BreakTimes? = none,
}

// When the whole line stops, as for lunch, by the clock in the hall.
pub data BreakTimes { begins: time.TimeOfDay, ends: time.TimeOfDay }

// How many kits had come off the end of the line, by the clock in the hall.
pub data Tally { packed: Kits, at: time.TimeOfDay }

// How the line was from the end of the stretch before, until this minute. `pace` is none if it
// couldn't run, and `work` is the seconds of all its steps.
pub data Stretch { until: EpochMinute, pace: Pace?, work: Int }

// The plan was raised in this minute, at which a stretch ends.
pub data Raise { minute: EpochMinute, kits_before: Kits }

pub data Day {
  details: Details,
  tables: List<Table> = [],
  // Only those that are waiting for an answer.
  step_offers: List<Offer<StepTerms>> = [],
  volunteer_offers: List<Offer<VolunteerTerms>> = [],
  tally: Tally? = none,
  next_id: Int = 1,  // Tables, steps and offers share this, and no id is used twice.
  // Earliest first. The line has been as `tables` is since the last.
  stretches: List<Stretch> = [],
  // Earliest first. Only those since the count finished the day, and only while it stands.
  raises: List<Raise> = [],
}

pub Day is store.Row { step_offers as "offers" }

// The same day, with its line on record until this minute, so that a change to it counts from
// there. Nothing is kept from before the date has begun, since no start can be that early.
pub fn Day.as_of(self, now: Moment) -> Day {
  claim identical(result, Day { ..self, stretches: result.stretches })
  claim every it in result.stretches {
    @stretches.has(it)
      or (@details.zone is not none and 0 <= now.seconds() - Int(it.until) * 60 < 60)
  }

  until = EpochSecond.at(now).rounded_down()
  is_on_record = @stretches.last() is some(last) and last.until >= until
  if is_on_record or @details.zone is none or not has_begun(@details.date, now) { return self }
  ended = Stretch {
    until,
    pace: forecast.pace_of(@tables),
    work: @tables.sum(table => table.work()),
  }

  Day { ..self, stretches: @stretches + [ended] }
}

// Call this just before the plan is raised, on a day that's on record until this minute.
pub fn Day.note_raise(edit self) {
  // A day with no zone has no stretches.
  (some(tally), some(last)) = (@tally, @stretches.last()) else return
  if @kits_left() > 0 and @raises.is_empty() { return }

  // An earlier release could leave the count above the plan.
  @raises.push(Raise { minute: last.until, kits_before: max(@details.kits, tally.packed) })
}

pub fn Day.set_tally(edit self, tally: Tally?) {
  if tally != @tally { @raises.clear() }
  @tally = tally
}

pub fn Day.new_id(edit self) -> Int {
  @next_id += 1
  @next_id - 1
}

// Returns the table's position.
pub fn Day.find_table(self, table_id: Int) -> Size {
  line.position_of(@tables, table_id) else fail calls.not_found("That table has been removed.")
}

// Returns the position of the step's table, and then the step's place there.
pub fn Day.find_step(self, step_id: Int) -> (Size, Size) {
  for at, table in @tables {
    if table.steps.find_where(step => step.id == step_id) is some(place) { return (at, place) }
  }

  fail calls.not_found("That step has been removed.")
}

pub fn Day.without_lapsed_offers(self) -> Day {
  claim identical(result, Day {
    ..self,
    step_offers: result.step_offers,
    volunteer_offers: result.volunteer_offers,
  })

  claim every open in @step_offers { result.step_offers.has(open) == open.is_current(@tables) }
  claim every open in result.step_offers { @step_offers.has(open) }
  claim every open in @volunteer_offers {
    result.volunteer_offers.has(open) == open.is_current(@tables)
  }

  claim every open in result.volunteer_offers { @volunteer_offers.has(open) }

  Day {
    ..self,
    step_offers: @step_offers.filter(open => open.is_current(@tables)),
    volunteer_offers: @volunteer_offers.filter(open => open.is_current(@tables)),
  }
}

pub fn Day.has_captain(self, user_id: Str) -> Bool {
  @tables.any(table => table.is_captained_by(user_id))
}

// The time of the count, or else of the start.
pub fn Day.counted_or_started(self) -> EpochSecond {
  @details.second_of(@tally?.at else @details.starts)
}

pub fn Day.kits_left(self) -> Int { max(0, @details.kits - (@tally?.packed else 0)) }

// Whatever a day's zone is, its date begins when it has begun anywhere, and is over when it has
// ended everywhere.
pub fn has_begun(date: time.Date, now: Moment) -> Bool { now >= date.start_of_day() - 14h }
pub fn is_over(date: time.Date, now: Moment) -> Bool { now >= date.start_of_day() + 36h }

// Whether the day's clock has shown this time. If it has no zone, a clock anywhere will do.
pub fn Details.has_come(self, clock: time.TimeOfDay, now: Moment) -> Bool {
  if @zone is not none { return now >= @moment_of(clock) }
  has_begun(@date, now - Duration.from_ms(clock.ms_since_midnight()))
}

pub fn Details.has_date_come(self, now: Moment) -> Bool {
  @has_come(time.TimeOfDay.from_ms_since_midnight(0), now)
}

// When the clocks change, a time that they repeat is taken the first time, and one that they skip
// moves forward.
pub fn Details.moment_of(self, clock: time.TimeOfDay) -> Moment {
  match @clocks().to_moment(LocalTime { date: @date, time: clock }) {
    :unique(at) | :ambiguous(at, _) | :skipped(_, at) => at
  }
}

pub fn Details.second_of(self, clock: time.TimeOfDay) -> EpochSecond {
  EpochSecond.at(@moment_of(clock))
}

pub fn Details.on_the_clock(self, minute: EpochMinute) -> ClockMinute {
  ahead = @clocks().offset_at(Moment.epoch() + 1m * Int(minute)).seconds
  ClockMinute(Int(minute) + (ahead - @date.start_of_day().seconds()).floor_div(60))
}

// A day with no zone is reckoned on a clock that never changes.
fn Details.clocks(self) -> Zone {
  name = @zone else return Zone.new_utc()
  tzdata.load(name) else panic("a zone is checked before it's saved")
}
