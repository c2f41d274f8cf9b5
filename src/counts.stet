// What captains count: the volunteers at their table, and the kits that are packed.
import calls { Edit, Seen }
import server/backend { Tx, User }
import ../share/values { Headcount }
import ./access
import ./advice_spec { with_volunteer }
import ./day { Tally }
import ./forecast { Forecast }
import ./forecast_spec { is_forecast, stations_of }
import ./history
import ./line
import ./seating_spec { only_headcounts_differ }
import ./state { State }

export mutation set_headcount(
  user: User,
  edit db: State,
  edit tx: Tx,
  day_id: Text,
  table_id: Int,
  change: Edit<Headcount>,
) -> Headcount {
  // With one more volunteer, the day's forecast is the one that the advice promises in this minute.
  claim if succeeds
      and (old db).day_with(day_id) is some(before)
      and line.position_of(before.tables, table_id) is some(place)
      and result == before.tables[place].volunteers + 1 {
    db.day_with(day_id) is some(after) and every predicted: Forecast? {
      is_forecast(predicted, after, stations_of(after.tables))
        == is_forecast(predicted, before.as_of(tx.now), with_volunteer(before.tables, place))
    }
  }

  var saved = access.day_to_change(db, user, day_id, tx.now)
  at = saved.find_table(table_id)
  access.check_may_count(user, saved.tables[at])
  volunteers = change.over(saved.tables[at].volunteers)
  if volunteers == saved.tables[at].volunteers { return volunteers }
  spec was = saved
  line.set_volunteers(edit saved.tables, at, volunteers)
  proof only_headcounts_differ(was, saved.without_lapsed_offers(), stations_of(saved.tables))
  deed = "counted {volunteers.with_noun("volunteer", "volunteers")} at {saved.tables[at].name}"
  history.save(edit db, edit tx, day_id, saved, deed)
  volunteers
}

// `seen` is the count that this one replaces, so that a late one can't undo a newer one.
export mutation record_tally(
  user: User,
  edit db: State,
  edit tx: Tx,
  day_id: Text,
  seen: Seen<Tally?>,
  tally: Tally,
) {
  var saved = access.day_to_change(db, user, day_id, tx.now)
  seen.check_unchanged(saved.tally, message: "Someone else has just counted the kits.")
  if not saved.details.has_date_come(tx.now) {
    fail calls.invalid("Kits can only be counted on the day.")
  }

  if tally.packed > saved.details.kits {
    fail calls.invalid("The plan is only for {saved.details.kits.with_commas()}.", field: "packed")
  }

  if tally.at < saved.details.starts {
    fail calls.invalid("That's before the day starts.", field: "at")
  }

  if not saved.details.has_come(tally.at, tx.now) {
    fail calls.invalid("That time hasn't come yet.", field: "at")
  }

  saved.set_tally(tally)
  history.save(
    edit db,
    edit tx,
    day_id,
    saved,
    "counted {tally.packed.with_noun("kit", "kits")} packed",
  )
}

export mutation clear_tally(
  user: User,
  edit db: State,
  edit tx: Tx,
  day_id: Text,
  seen: Seen<Tally?>,
) {
  var saved = access.day_to_change(db, user, day_id, tx.now)
  seen.check_unchanged(saved.tally, message: "Someone else has just counted the kits.")
  saved.set_tally(none)
  history.save(edit db, edit tx, day_id, saved, "cleared the count of packed kits")
}
