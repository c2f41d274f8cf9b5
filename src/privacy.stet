// Proves that no export tells a stranger anything about a day, not even that it exists. Nothing
// calls this code.
import calls { CallError, Edit, Seen }
import error
import server/backend { Now, Tx, User }
import ../share/values { Headcount, Name, Seconds }
import ./access { may_see }
import ./board
import ./counts
import ./day { Details, Tally }
import ./line { Step, TableEnd }
import ./offer { StepTerms, VolunteerTerms }
import ./offers { StepQuestion }
import ./planning
import ./seating { Basis }
import ./shown_volunteers
import ./state { State }
import ./steps { StepSettings }
import ./tables { Removal, Side, TableSettings }
import ./volunteer_offers { VolunteerQuestion }

// Every export that takes a day's id, with its other parameters. Add a case for each new one.
pub type Request =
  | show
  | disabled_captains
  | starting_point
  | update_day(Edit<Details>)
  | delete_day(Seen<Details>)
  | set_headcount(table_id: Int, change: Edit<Headcount>)
  | record_tally(seen: Seen<Tally?>, tally: Tally)
  | clear_tally(Seen<Tally?>)
  | make_offer(Seen<StepTerms>)
  | accept(Seen<StepQuestion>)
  | decline(offer_id: Int)
  | take_back(offer_id: Int)
  | preview_volunteers(giver_id: Int, receiver_id: Int, count: Int)
  | offer_volunteers(Seen<VolunteerTerms>)
  | accept_volunteers(Seen<VolunteerQuestion>)
  | decline_volunteers(offer_id: Int)
  | take_back_volunteers(offer_id: Int)
  | apply_seating(Seen<List<Basis>>)
  | add_step(seen: Seen<TableEnd>, name: Name, seconds: Seconds, next_step_id: Int?)
  | update_step(step_id: Int, change: Edit<StepSettings>)
  | remove_step(Seen<Step>)
  | add_table(side: Side, neighbor_id: Int)
  | update_table(table_id: Int, change: Edit<TableSettings>)
  | remove_table(Seen<Removal>)

// A stranger is refused, and in just the way that they would be if there were no such day.
pub fn tells_strangers_nothing(
  edit db: State,
  edit tx: Tx,
  user: User,
  now: Now,
  day_id: Text,
  request: Request,
) -> ProofOnly<Bool> fails nothing {
  claim result

  spec is_stranger = not may_see(db, user, day_id)
  with_day = refusal_of(edit db, edit tx, user, now, day_id, request)
  db.days.remove(day_id)
  without_day = refusal_of(edit db, edit tx, user, now, day_id, request)
  proof_only(not is_stranger or (with_day is not none and identical(with_day, without_day)))
}

type Refusal = by_export(CallError) | by_library(error.Error)

fn refusal_of(
  edit db: State,
  edit tx: Tx,
  user: User,
  now: Now,
  id: Text,
  request: Request,
) -> Refusal? {
  send(edit db, edit tx, user, now, id, request) catch failure {
    return match failure {
      CallError(refusal) => Refusal.by_export(refusal)
      error.Error(refusal) => Refusal.by_library(refusal)
    }
  }

  none
}

fn send(edit db: State, edit tx: Tx, user: User, now: Now, id: Text, request: Request) {
  claim fails or may_see(old db, user, id)

  match request {
    :show => _ = board.show(user, db, now, id)
    :disabled_captains => _ = board.disabled_captains_in(db, tx.members, user, id)
    :starting_point => _ = planning.starting_point(user, db, id)
    :update_day(change) => _ = planning.update(user, edit db, edit tx, id, change)
    :delete_day(seen) => planning.delete(user, edit db, id, seen)
    :set_headcount(table_id, change) =>
      _ = counts.set_headcount(user, edit db, edit tx, id, table_id, change)
    :record_tally(seen, tally) => counts.record_tally(user, edit db, edit tx, id, seen, tally)
    :clear_tally(seen) => counts.clear_tally(user, edit db, edit tx, id, seen)
    :make_offer(seen) => offers.make(user, edit db, edit tx, id, seen)
    :accept(seen) => offers.accept(user, edit db, edit tx, id, seen)
    :decline(offer_id) => offers.decline(user, edit db, edit tx, id, offer_id)
    :take_back(offer_id) => offers.take_back(user, edit db, edit tx, id, offer_id)
    :preview_volunteers(giver_id, receiver_id, count) =>
      _ = shown_volunteers.preview(user, db, now, id, giver_id, receiver_id, count)
    :offer_volunteers(seen) => volunteer_offers.make(user, edit db, edit tx, id, seen)
    :accept_volunteers(seen) => volunteer_offers.accept(user, edit db, edit tx, id, seen)
    :decline_volunteers(offer_id) => volunteer_offers.decline(user, edit db, edit tx, id, offer_id)
    :take_back_volunteers(offer_id) =>
      volunteer_offers.take_back(user, edit db, edit tx, id, offer_id)
    :apply_seating(seen) => seating.apply(user, edit db, edit tx, id, seen)
    :add_step(seen, name, seconds, next_id) =>
      steps.add(user, edit db, edit tx, id, seen, name, seconds, next_id)
    :update_step(step_id, change) => _ = steps.update(user, edit db, edit tx, id, step_id, change)
    :remove_step(seen) => steps.remove(user, edit db, edit tx, id, seen)
    :add_table(side, neighbor_id) => tables.add(user, edit db, edit tx, id, side, neighbor_id)
    :update_table(table_id, change) =>
      _ = tables.update(user, edit db, edit tx, id, table_id, change)
    :remove_table(seen) => tables.remove(user, edit db, edit tx, id, seen)
  }
}
