// What README.md promises of every forecast that meets forecast_spec.stet. The promises about the
// break are at the top of break_lemmas.stet. None of this file is built.
import ../share/pace { Pace }
import ./day { Day, has_begun }
import ./forecast { Forecast, pace_of }
import ./forecast_spec {
  are_on_record, counted_mark, gap_of, is_finish, is_forecast, is_last_minute, kits_to_follow,
  origin_of, reckoned_left, second_at, stations_of,
}
import ./stretch_lemmas {
  keeps_added_kits, keeps_up, same_once_ended, same_raises, same_until_end, stays_packed,
  takes_its_time,
}

// Whatever work and pace the line is given now, as many kits are left at each second until this
// minute began.
pub proof fn no_change_rewrites_the_past(
  saved: Day,
  now: Moment,
  second: Int,
  work: Int,
  latest: Pace?,
) {
  require saved.details.zone is not none and has_begun(saved.details.date, now)
  require second <= now.seconds().floor_div(60) * 60
    and are_on_record(saved.raises, saved.stretches)

  spec old_work = saved.tables.sum(table => table.work())

  require old_work > 0 and work > 0  // A line always has a step.

  claim reckoned_left(second, saved.as_of(now), work, latest)
    == reckoned_left(second, saved, old_work, pace_of(saved.tables))

  spec stretches = saved.as_of(now).stretches
  if saved.tally is some(tally) {
    same_raises(
      counted_mark(saved, tally),
      saved.raises,
      saved.details.kits,
      stretches,
      saved.stretches.size,
      gap_of(saved),
    )
  }

  spec from = origin_of(saved, stretches, work)
  same_until_end(second, from, kits_to_follow(saved), stretches, latest, gap_of(saved))
  same_until_end(
    second,
    from,
    kits_to_follow(saved),
    stretches,
    pace_of(saved.tables),
    gap_of(saved),
  )
}

// When a raise's minute begins, all the kits that it added are still to be packed, whatever has
// happened to the line, the break or the plan since.
pub proof fn no_kit_is_packed_before_it_is_added(saved: Day, at: Size, work: Int, going: Pace) {
  require saved.tally is not none and are_on_record(saved.raises, saved.stretches)
  require at < saved.raises.size and saved.raises[at].kits_before < saved.details.kits

  spec raise = saved.raises[at]
  spec second = Int(raise.minute) * 60
  claim if reckoned_left(second, saved, work, going) is some(left) {
    left.parts >= (saved.details.kits - raise.kits_before) * left.per_kit
  }

  claim every minute: Int {
    not is_finish(minute, saved, work, going) or minute > Int(raise.minute)
  }

  spec from = origin_of(saved, saved.stretches, work)
  spec kits = kits_to_follow(saved)
  spec gap = gap_of(saved)
  if saved.tally is some(tally) {
    keeps_added_kits(
      counted_mark(saved, tally),
      saved.raises,
      at,
      saved.details.kits,
      saved.stretches,
      gap,
    )
  }

  same_once_ended(second, from, kits, saved.stretches, going, saved.stretches.size, gap)
  prove every minute: Int {
    minute > Int(raise.minute)
      or not is_last_minute(minute, from, kits, saved.stretches, going, gap)
  } by {
    stays_packed(minute * 60, second, from, kits, saved.stretches, going, gap)
  }
}

// Two forecasts that are right for the same line have the same finish.
pub proof fn has_one_finish(a: Int, b: Int, saved: Day, work: Int, going: Pace) {
  require is_finish(a, saved, work, going) and is_finish(b, saved, work, going)
  claim a == b

  spec from = origin_of(saved, saved.stretches, work)
  stays_packed(
    min(a, b) * 60,
    max(a, b) * 60 - 60,
    from,
    kits_to_follow(saved),
    saved.stretches,
    going,
    gap_of(saved),
  )
}

// If the line has been like this throughout, the finish isn't before each table could have done its
// share of the work.
pub proof fn no_table_is_rushed(predicted: Forecast, saved: Day) {
  require saved.stretches.is_empty() and is_forecast(predicted, saved, stations_of(saved.tables))

  spec since = second_at(saved.tally?.at else saved.details.starts, saved)
  spec seconds = Int(predicted.finish_since_1970) * 60 - since
  claim every table in saved.tables {
    saved.kits_left() * table.work() <= seconds * table.volunteers
  }

  spec all_work = stations_of(saved.tables).sum(it => it.work)
  takes_its_time(Int(predicted.finish_since_1970), saved, all_work, predicted.pace)
  prove every table in saved.tables {
    saved.kits_left() * table.work() <= seconds * table.volunteers
  } by {
    keeps_up(predicted.pace, table.work(), table.volunteers, saved.kits_left(), seconds)
  }
}
