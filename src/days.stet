// The list of packing days.
import server/backend { Now, User }
import ../share/times { ClockMinute }
import ./access
import ./day { Day, Details, is_over }
import ./forecast { Forecast }
import ./forecast_spec { is_forecast, is_spare, stations_of }
import ./line
import ./state { State }

pub data ListedDay {
  key id: Text,
  details: Details,
  is_over: Bool,
  table_count: Int,
  step_count: Int,
  my_tables: List<Text>,
  finish: ClockMinute?,
  minutes_to_spare: Int?,
  is_finished: Bool,
  offers_to_answer: Int,
}

// Gives the days that the user may see, earliest first.
export query list(user: User, db: State, now: Now) -> List<ListedDay> {
  claim succeeds and every id: Text {
    result.any(shown => shown.id == id) == access.may_see(db, user, id)
  }

  claim succeeds and every shown in result {
    db.day_with(shown.id) is some(saved) and shows_finish(shown, saved)
  }

  var listed = List<ListedDay>()
  for id, saved in access.days(db, user) { listed.push(summary(user, id, saved, now)) }
  listed.sorted_by(it => (it.details.date, it.details.starts))
}

fn summary(user: User, id: Str, saved: Day, now: Moment) -> ListedDay {
  claim result.id == id and shows_finish(result, saved)

  predicted = forecast.of(saved)
  ListedDay {
    id,
    details: saved.details,
    is_over: is_over(saved.details.date, now),
    finish: predicted?.finish,
    minutes_to_spare: forecast.minutes_to_spare(saved, predicted),
    is_finished: saved.kits_left() == 0,
    offers_to_answer: saved.step_offers.count(open => access.may_answer(user, open))
      + saved.volunteer_offers.count(open => access.may_answer(user, open)),
    table_count: saved.tables.size,
    step_count: line.all_steps(saved.tables).size,
    my_tables: saved.tables
      .filter(table => table.is_captained_by(user.id))
      .map(it => Text(it.name)),
  }
}

spec fn shows_finish(shown: ListedDay, saved: Day) -> Bool {
  is_all_counted = saved.tally is some(tally) and tally.packed >= saved.details.kits
  shown.details == saved.details
    and shown.is_finished == is_all_counted
    and any predicted: Forecast? {
      is_forecast(predicted, saved, stations_of(saved.tables))
        and shown.finish == predicted?.finish
        and is_spare(shown.minutes_to_spare, saved, predicted)
    }
}
