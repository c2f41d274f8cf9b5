// How many kits are left, and how that goes down as the line runs through one stretch of time.
import big { Integer }
import ../share/pace { Pace }
import ../share/times { EpochMinute, EpochSecond }
import ./day { Stretch }
import ./forecast_spec { Fraction, Gap, end_of, is_last_minute, left_at, less_packed }
import ./pause { Pause }
import ./stretch_lemmas {
  finishes_after, lasts_until, runs_out, runs_out_after, same_until_end, stays_packed,
}

pub type Stage = not_yet_run(second: EpochSecond) | packing(Packing) | done(minute: EpochMinute)

// `parts / per_kit` kits are left at this second. That isn't rounded, since a sliver of a kit that
// was left over when the line stopped would put off the finish until it ran again.
pub data Packing { second: EpochSecond, parts: Integer, per_kit: Integer }

pub fn Stage.with_left(kits: Int, second: EpochSecond) -> Stage {
  if kits == 0 { return :done(second.rounded_up()) }
  :packing(Packing { second, parts: Integer.from_int(kits), per_kit: Integer.from_int(1) })
}

pub fn Stage.through(take self, stretch: Stretch, stop: Pause) -> Stage {
  match self {
    :packing(left) if left.second < stretch.until.begins() =>
      left.go_on(stretch.until.begins(), stretch.pace, stop)
    else => self
  }
}

fn Packing.go_on(self, until: EpochSecond, line_pace: Pace?, stop: Pause) -> Stage {
  claim if @has_some() and @second < until and Int(until) % 60 == 0 {
    follows(result, self, Int(until), line_pace, stop.gap())
  }

  worked = stop.worked(@second, until)
  going = (if worked > 0 { line_pace } else { none })
    else return :packing(Packing { ..self, second: until })
  minute = @finish(going, stop)
  if minute.begins() <= until { return :done(minute) }
  proof lasts_until(Int(until), Int(minute), @fraction(), Int(@second), going, stop.gap())
  packed = @per_kit.mul_int(worked * going.volunteers)
  rest = Packing {
    second: until,
    parts: @parts.mul_int(going.seconds).sub(packed),
    per_kit: @per_kit.mul_int(going.seconds),
  }

  prove rest.fraction() == less_packed(@fraction(), worked, going)
  :packing(rest)
}

pub fn Packing.whole_kits(self) -> Int {
  claim if @has_some() {
    (result - 1) * @per_kit.value() < @parts.value() <= result * @per_kit.value()
  }

  @parts.div_rounded(@per_kit, :ceiling)?.to_int() else panic("no more are left than were planned")
}

pub fn Packing.finish(self, line_pace: Pace, stop: Pause) -> EpochMinute {
  claim if @has_some() {
    runs_out(Int(result), @fraction(), Int(@second), line_pace, stop.gap())
  }

  (work, hands) = (@parts.mul_int(line_pace.seconds), @per_kit.mul_int(line_pace.volunteers))
  seconds = work.div_rounded(hands, :ceiling)?.to_int() else panic("a day's work has limits")

  // Something is left at `second`, so the finish is after it.
  minute = stop.after_working(@second, max(seconds, 1)).rounded_up()
  prove if @has_some() {
    runs_out(Int(minute), @fraction(), Int(@second), line_pace, stop.gap())
  } by {
    runs_out_after(seconds, Int(minute), @fraction(), Int(@second), line_pace, stop.gap())
  }

  minute
}

// ## Proof

// Whether this is the stage once these stretches have ended, if that many kits were left at `from`.
pub spec fn is_under_way(
  stage: Stage,
  from: Int,
  kits: Int,
  stretches: [Stretch],
  gap: Gap,
) -> Bool {
  match stage {
    :not_yet_run(_) => false
    :packing(left) => Int(left.second) == end_of(from, stretches)
      and left.fraction() == left_at(Int(left.second), from, kits, stretches, none, gap)
      and left.has_some()
    :done(minute) => if kits == 0 {
      Int(minute) == from.ceil_div(60)
    } else {
      Int(minute) * 60 <= end_of(from, stretches)
        and is_last_minute(Int(minute), from, kits, stretches, none, gap)
    }
  }
}

pub proof fn none_left_if_done(stage: Stage, from: Int, kits: Int, stretches: [Stretch], gap: Gap) {
  require is_under_way(stage, from, kits, stretches, gap)

  spec end = end_of(from, stretches)
  claim if stage is :done(_) { left_at(end, from, kits, stretches, none, gap).parts <= 0 }

  if stage is :done(minute) {
    stays_packed(Int(minute) * 60, end, from, kits, stretches, none, gap)
  }
}

spec fn Packing.has_some(self) -> Bool { @parts.value() > 0 and @per_kit.value() > 0 }

spec fn Packing.fraction(self) -> Fraction {
  Fraction { parts: @parts.value(), per_kit: @per_kit.value() }
}

// Whether this is the stage at `until`, if the line goes on from `left` at this pace.
spec fn follows(next: Stage, left: Packing, until: Int, line_pace: Pace?, gap: Gap) -> Bool {
  seconds = gap.seconds_outside(Int(left.second), until)
  match (next, if seconds > 0 { line_pace } else { none }) {
    (:done(minute), some(going)) => Int(minute) * 60 <= until
      and runs_out(Int(minute), left.fraction(), Int(left.second), going, gap)
    (:packing(rest), some(going)) => Int(rest.second) == until
      and rest.has_some()
      and rest.fraction() == less_packed(left.fraction(), seconds, going)
    (:packing(rest), none) => Int(rest.second) == until and rest.fraction() == left.fraction()
    else => false
  }
}

pub proof fn finishes_at(
  minute: Int,
  stage: Stage,
  from: Int,
  kits: Int,
  stretches: [Stretch],
  going: Pace,
  gap: Gap,
) {
  require is_under_way(stage, from, kits, stretches, gap)
  require if stage is :done(finish) { minute == Int(finish) }
  require if stage is :packing(left) {
    runs_out(minute, left.fraction(), Int(left.second), going, gap)
  }

  claim is_last_minute(minute, from, kits, stretches, going, gap)

  finishes_after(minute, from, kits, stretches, going, gap)
}

pub proof fn stays_under_way(
  stage: Stage,
  next: Stage,
  from: Int,
  kits: Int,
  stretches: [Stretch],
  gap: Gap,
) {
  require stretches.size > 0

  spec earlier = stretches[..stretches.size - 1]
  spec last = stretches[stretches.size - 1]

  require is_under_way(stage, from, kits, earlier, gap)
  require match stage {
    :packing(left) if Int(left.second) < Int(last.until) * 60 =>
      follows(next, left, Int(last.until) * 60, last.pace, gap)
    else => identical(next, stage)
  }

  claim is_under_way(next, from, kits, stretches, gap)

  same_until_end(end_of(from, stretches), from, kits, stretches, none, gap)
  if next is :done(minute) {
    if last.pace is some(going) {
      finishes_at(Int(minute), stage, from, kits, earlier, going, gap)
    }

    same_until_end(Int(minute) * 60, from, kits, stretches, none, gap)
    same_until_end(Int(minute) * 60 - 60, from, kits, stretches, none, gap)
  }
}
