// What a break does to the finish, in terms of how the line is at each second. None of this file is
// built.
import ../share/pace { Pace }
import ./day { Day, Details, Raise, Stretch }
import ./forecast_promises { no_kit_is_packed_before_it_is_added }
import ./forecast_spec {
  Fraction, Gap, Mark, after_raises, are_on_record, counted_mark, end_of, first_kit_done, gap_of,
  is_finish, kits_to_follow, left_at, less_packed, origin_of, second_at,
}
import ./stretch_lemmas { same_once_ended, same_until_end }

// A line that's running. `work` is the seconds of all its steps.
pub spec data Running { pace: Pace, work: Int }

// `stopped` has no break. Its line was stopped for those minutes, and is otherwise the same.
pub proof fn a_break_is_a_stop(minute: Int, paused: Day, stopped: Day, latest: Running) {
  require identical(stopped, Day { ..without_break(paused), stretches: stopped.stretches })
  require has_steps(paused.stretches, latest) and has_steps(stopped.stretches, latest)
  require are_on_record(paused.raises, paused.stretches)
  require are_on_record(stopped.raises, stopped.stretches)
  require every second in since(paused)..minute * 60 {
    line_at(second, stopped.stretches, latest)
      == if gap_of(paused).has(second) { none } else { line_at(second, paused.stretches, latest) }
  }

  claim is_finish(minute, paused, latest.work, latest.pace)
    == is_finish(minute, stopped, latest.work, latest.pace)

  prove since(paused) == since(stopped)

  same_finish(minute, paused, stopped, latest)
  same_finish(minute, stopped, paused, latest)
}

pub proof fn an_early_finish_is_not_delayed(minute: Int, paused: Day, latest: Running) {
  require has_steps(paused.stretches, latest) and minute * 60 <= gap_of(paused).begins
  require are_on_record(paused.raises, paused.stretches)
  require is_finish(minute, without_break(paused), latest.work, latest.pace)

  claim is_finish(minute, paused, latest.work, latest.pace)

  same_finish(minute, without_break(paused), paused, latest)
}

spec fn since(saved: Day) -> Int { second_at(saved.tally?.at else saved.details.starts, saved) }

spec fn without_break(saved: Day) -> Day {
  Day { ..saved, details: Details { ..saved.details, break_times: none } }
}

// How the line was at this second, or `latest` if the stretches had all ended by then.
spec fn line_at(second: Int, stretches: [Stretch], latest: Running?) -> Running? {
  last = stretches.last() else return latest
  if every it in stretches { Int(it.until) * 60 <= second } { return latest }
  line_at(second, stretches[..stretches.size - 1], line_in(last))
}

spec fn line_in(stretch: Stretch) -> Running? {
  Running { pace: try stretch.pace, work: stretch.work }
}

// A line always has a step.
spec fn has_steps(stretches: [Stretch], latest: Running?) -> Bool {
  has_work(latest) and every it in stretches { has_work(line_in(it)) }
}

spec fn has_work(line: Running?) -> Bool {
  going = line else return true
  going.pace.seconds > 0 and going.work > 0
}

// ## Proof

// All that decides when a day's line runs.
spec data Timeline { stretches: [Stretch], gap: Gap }

spec fn timeline_of(saved: Day) -> Timeline {
  Timeline { stretches: saved.stretches, gap: gap_of(saved) }
}

spec fn running_at(second: Int, stretches: [Stretch], latest: Running?, gap: Gap) -> Running? {
  if gap.has(second) { none } else { line_at(second, stretches, latest) }
}

spec fn run_alike(from: Int, until: Int, a: Timeline, b: Timeline, latest: Running) -> Bool {
  has_steps(a.stretches, latest)
    and has_steps(b.stretches, latest)
    and every second in from..until {
      running_at(second, a.stretches, latest, a.gap)
        == running_at(second, b.stretches, latest, b.gap)
    }
}

// Only how the line runs until the finish decides it.
proof fn same_finish(minute: Int, a: Day, b: Day, latest: Running) {
  spec in_a = timeline_of(a)
  spec in_b = timeline_of(b)

  require identical(without_break(a), Day { ..without_break(b), stretches: a.stretches })
  require run_alike(since(a), minute * 60, in_a, in_b, latest)
  require are_on_record(a.raises, a.stretches) and are_on_record(a.raises, b.stretches)

  claim if is_finish(minute, a, latest.work, latest.pace) {
    is_finish(minute, b, latest.work, latest.pace)
  }

  if is_finish(minute, a, latest.work, latest.pace) {
    spec from = origin_of(a, a.stretches, latest.work)
    prove since(a) == since(b)
    if a.tally is some(tally) {
      prove every at in 0..a.raises.size {
        a.raises[at].kits_before >= a.details.kits or Int(a.raises[at].minute) < minute
      } by {
        if a.raises[at].kits_before < a.details.kits {
          no_kit_is_packed_before_it_is_added(a, at, latest.work, latest.pace)
        }
      }

      same_mark(minute, counted_mark(a, tally), a.raises, a.details.kits, in_a, in_b, latest)
    } else {
      same_first_kit(minute * 60, since(a), in_a, in_b, latest)
    }

    prove since(a) <= from and from == origin_of(b, b.stretches, latest.work)
    prove kits_to_follow(a) == kits_to_follow(b)
    same_left(minute * 60, from, kits_to_follow(a), in_a, in_b, latest)
    same_left(minute * 60 - 60, from, kits_to_follow(a), in_a, in_b, latest)
  }
}

// Lines that run alike have run out of kits at the same raises.
proof fn same_mark(
  minute: Int,
  counted: Mark,
  raises: [Raise],
  kits: Int,
  a: Timeline,
  b: Timeline,
  latest: Running,
) {
  require run_alike(counted.second, minute * 60, a, b, latest)
  require are_on_record(raises, a.stretches) and are_on_record(raises, b.stretches)
  require every it in raises { it.kits_before >= kits or Int(it.minute) < minute }
  claim after_raises(counted, raises, kits, a.stretches, a.gap)
    == after_raises(counted, raises, kits, b.stretches, b.gap)

  if raises.last() is some(last) {
    same_mark(minute, counted, raises[..raises.size - 1], kits, a, b, latest)
    if last.kits_before < kits {
      spec mark = after_raises(counted, raises[..raises.size - 1], kits, a.stretches, a.gap)
      spec second = Int(last.minute) * 60
      same_left(second, mark.second, mark.left, a, b, latest)
      same_once_ended(
        second, mark.second, mark.left, a.stretches, latest.pace, a.stretches.size, a.gap,
      )
      same_once_ended(
        second, mark.second, mark.left, b.stretches, latest.pace, b.stretches.size, b.gap,
      )
      compare_alike(
        left_on(a, second, mark.second, mark.left, latest),
        left_on(b, second, mark.second, mark.left, latest),
        kits - last.kits_before,
      )
    }
  }
}

proof fn compare_alike(a: Fraction, b: Fraction, kits: Int) {
  require are_equal(a, b)
  claim (a.parts <= kits * a.per_kit) == (b.parts <= kits * b.per_kit)
}

spec fn first_kit_on(line: Timeline, starts: Int, work: Int) -> Int {
  first_kit_done(starts, line.stretches, line.gap)
    else (line.gap.first_outside(end_of(starts, line.stretches)) + work)
}

proof fn same_first_kit(until: Int, starts: Int, a: Timeline, b: Timeline, latest: Running) {
  require run_alike(starts, until, a, b, latest)

  spec done = first_kit_on(a, starts, latest.work)
  claim starts < done and (done > until or done == first_kit_on(b, starts, latest.work))

  spec in_a = first_run(starts, a.stretches, a.gap)
  spec in_b = first_run(starts, b.stretches, b.gap)
  waits_until_first_run(in_b, starts, a.stretches, latest, a.gap)
  waits_until_first_run(in_a, starts, b.stretches, latest, b.gap)
  stays_with_work(in_a, a.stretches, latest)
  prove line_at(in_a, a.stretches, latest) is some(going) and done == in_a + going.work
  prove line_at(in_b, b.stretches, latest) is some(going)
    and first_kit_on(b, starts, latest.work) == in_b + going.work
  prove if done <= until { in_a < until and in_a == in_b }
}

spec fn first_run(starts: Int, stretches: [Stretch], gap: Gap) -> Int {
  claim starts <= result and not gap.has(result)

  if stretches.is_empty() or first_kit_done(starts, stretches, gap) is none {
    return gap.first_outside(end_of(starts, stretches))
  }

  first_run(starts, stretches[..stretches.size - 1], gap)
}

proof fn waits_until_first_run(
  second: Int,
  starts: Int,
  stretches: [Stretch],
  latest: Running?,
  gap: Gap,
) {
  spec first = first_run(starts, stretches, gap)
  claim if starts <= second < first { running_at(second, stretches, latest, gap) is none }
  claim if first_kit_done(starts, stretches, gap) is some(done) {
    first < end_of(starts, stretches)
      and line_at(first, stretches, latest) is some(going)
      and done == first + going.work
  } else {
    line_at(first, stretches, latest) == latest
  }

  if stretches.last() is some(last) {
    waits_until_first_run(second, starts, stretches[..stretches.size - 1], line_in(last), gap)
  }
}

proof fn stays_with_work(second: Int, stretches: [Stretch], latest: Running?) {
  require has_steps(stretches, latest)
  claim has_work(line_at(second, stretches, latest))

  if stretches.last() is some(last) {
    stays_with_work(second, stretches[..stretches.size - 1], line_in(last))
  }
}

spec fn are_equal(a: Fraction, b: Fraction) -> Bool {
  a.per_kit > 0 and b.per_kit > 0 and a.parts * b.per_kit == b.parts * a.per_kit
}

spec fn a_second_later(left: Fraction, line: Running?) -> Fraction {
  if line is some(going) { less_packed(left, 1, going.pace) } else { left }
}

spec fn left_on(line: Timeline, second: Int, from: Int, kits: Int, latest: Running) -> Fraction {
  left_at(second, from, kits, line.stretches, latest.pace, line.gap)
}

proof fn same_left(second: Int, from: Int, kits: Int, a: Timeline, b: Timeline, latest: Running) {
  require run_alike(from, second, a, b, latest)
  decreases max(second - from, 0)

  spec in_a = left_on(a, second, from, kits, latest)
  spec in_b = left_on(b, second, from, kits, latest)
  claim are_equal(in_a, in_b) and (in_a.parts > 0) == (in_b.parts > 0)

  if from < second {
    spec earlier = second - 1
    same_left(earlier, from, kits, a, b, latest)
    packs_each_second(earlier, from, kits, a.stretches, latest, a.gap)
    packs_each_second(earlier, from, kits, b.stretches, latest, b.gap)
    stay_equal(
      left_on(a, earlier, from, kits, latest),
      left_on(b, earlier, from, kits, latest),
      in_a,
      in_b,
      running_at(earlier, a.stretches, latest, a.gap),
    )
  }
}

proof fn stay_equal(a: Fraction, b: Fraction, next_a: Fraction, next_b: Fraction, line: Running?) {
  require are_equal(a, b)
  require are_equal(next_a, a_second_later(a, line)) and are_equal(next_b, a_second_later(b, line))
  claim are_equal(next_a, next_b) and (next_a.parts > 0) == (next_b.parts > 0)

  prove are_equal(a_second_later(a, line), a_second_later(b, line))

  equal_to_the_same(next_a, a_second_later(b, line), a_second_later(a, line))
  equal_to_the_same(next_a, next_b, a_second_later(b, line))
}

proof fn equal_to_the_same(a: Fraction, b: Fraction, other: Fraction) {
  require are_equal(a, other) and are_equal(b, other)
  claim are_equal(a, b)
}

// However the time is cut into stretches, each second packs what the line can do in one.
proof fn packs_each_second(
  second: Int,
  from: Int,
  kits: Int,
  stretches: [Stretch],
  latest: Running?,
  gap: Gap,
) {
  require from <= second and has_steps(stretches, latest)

  spec left = left_at(second, from, kits, stretches, latest?.pace, gap)
  spec next = left_at(second + 1, from, kits, stretches, latest?.pace, gap)
  claim are_equal(next, a_second_later(left, running_at(second, stretches, latest, gap)))

  spec end = end_of(from, stretches)
  if stretches.last() is some(last) and second < end {
    packs_each_second(second, from, kits, stretches[..stretches.size - 1], line_in(last), gap)
    same_until_end(second, from, kits, stretches, latest?.pace, gap)
    same_until_end(second + 1, from, kits, stretches, latest?.pace, gap)
  } else {
    has_parts(end, from, kits, stretches, none, gap)
    has_parts(second, from, kits, stretches, latest, gap)
    if latest is some(going) {
      adds_a_second(
        left_at(end, from, kits, stretches, none, gap),
        gap.seconds_outside(end, second),
        going.pace,
      )
    }
  }
}

proof fn adds_a_second(left: Fraction, seconds: Int, going: Pace) {
  require left.per_kit > 0 and going.seconds > 0
  claim are_equal(
    less_packed(left, seconds + 1, going),
    less_packed(less_packed(left, seconds, going), 1, going),
  )
}

proof fn has_parts(
  second: Int,
  from: Int,
  kits: Int,
  stretches: [Stretch],
  latest: Running?,
  gap: Gap,
) {
  require has_steps(stretches, latest)
  claim left_at(second, from, kits, stretches, latest?.pace, gap).per_kit > 0

  if stretches.last() is some(last) {
    has_parts(
      min(second, end_of(from, stretches)),
      from,
      kits,
      stretches[..stretches.size - 1],
      line_in(last),
      gap,
    )
  }
}
