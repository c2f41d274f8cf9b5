// Where the forecast goes on from, on a day that has a count. That's the count itself, unless the
// plan has been raised since and the line had run out of kits by then.
import ../share/times { EpochSecond }
import ./day { Day }
import ./forecast_spec { Mark, end_of, gap_of, left_at, mark_of }
import ./pause { Pause }
import ./stage { Stage, is_under_way, none_left_if_done, stays_under_way }
import ./stretch_lemmas { same_once_ended }

// Just this many kits were left at this second.
pub data Origin { second: EpochSecond, kits: Int }

pub fn origin(saved: Day, stop: Pause) -> Origin {
  proved require saved.tally is not none and stop.gap() == gap_of(saved)
  claim saved.tally is some(tally) and result.mark() == mark_of(saved, tally, saved.raises)
  claim result.kits >= 0

  var replay =
    Replay.from(Origin { second: saved.counted_or_started(), kits: saved.kits_left() }, 0)
  for index, raise in saved.raises {
    invariant saved.tally is some(tally)
      and replay.origin.mark() == mark_of(saved, tally, saved.raises[..index])
    invariant replay.follows(saved)

    raised = Origin { second: raise.minute.begins(), kits: saved.details.kits - raise.kits_before }

    // A raise doesn't count if all that it added has been cut, or if it's before the count's time.
    if raised.kits <= 0 or raised.second < replay.origin.second { continue }
    if replay.runs_out_by(raised, saved, stop) { replay = Replay.from(raised, replay.passed) }
  }

  replay.origin
}

// The line as it went on from `origin`, until `reached`. By then the first `passed` of the day's
// stretches had ended, so each raise carries on from there and no stretch is gone through twice.
data Replay { origin: Origin, stage: Stage, passed: Int, reached: EpochSecond }

fn Replay.from(origin: Origin, passed: Int) -> Replay {
  Replay {
    origin,
    stage: Stage.with_left(origin.kits, origin.second),
    passed,
    reached: origin.second,
  }
}

// Goes on until a raise, and says whether no more were left by then than the kits that it added.
fn Replay.runs_out_by(edit self, raised: Origin, saved: Day, stop: Pause) -> Bool {
  proved require @follows(saved) and stop.gap() == gap_of(saved) and raised.kits > 0

  spec from = old @origin.mark()
  spec left =
    left_at(Int(raised.second), from.second, from.left, saved.stretches, none, gap_of(saved))
  claim result == (left.parts <= raised.kits * left.per_kit)
  claim @follows(saved) and @origin == old @origin and @reached == raised.second

  @run_until(raised.second, saved, stop)
  proof same_once_ended(
    Int(@reached),
    from.second,
    from.left,
    saved.stretches,
    none,
    @passed,
    stop.gap(),
  )
  proof none_left_if_done(@stage, from.second, from.left, saved.stretches[..@passed], stop.gap())
  :packing(rest) = @stage else return true
  rest.whole_kits() <= raised.kits
}

fn Replay.run_until(edit self, second: EpochSecond, saved: Day, stop: Pause) {
  proved require @follows(saved) and stop.gap() == gap_of(saved)
  claim @follows(saved) and @origin == old @origin and @reached == second

  while @reached < second {
    invariant @follows(saved) and @origin == old @origin

    spec before = @stage
    stretch = saved.stretches[@passed]
    @stage = @stage.through(stretch, stop)
    @reached = max(@reached, stretch.until.begins())
    @passed += 1
    proof stays_under_way(
      before,
      @stage,
      Int(@origin.second),
      @origin.kits,
      saved.stretches[..@passed],
      stop.gap(),
    )
  }

  if @reached != second { panic("raises are in order, and a stretch ends at each") }
}

// ## Proof

spec fn Origin.mark(self) -> Mark { Mark { second: Int(@second), left: @kits } }

spec fn Replay.follows(self, saved: Day) -> Bool {
  @origin.kits >= 0
    and 0 <= @passed <= saved.stretches.size
    and Int(@reached) == end_of(Int(@origin.second), saved.stretches[..@passed])
    and is_under_way(
      @stage,
      Int(@origin.second),
      @origin.kits,
      saved.stretches[..@passed],
      gap_of(saved),
    )
}
