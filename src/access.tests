import calls { Edit, Seen }
import time
import server/access_test { Customer }
import server/scenarios { TestClient, anonymous }
import server/two_worlds
import ./account { joined, signed_in }
import ./crew { volunteer_terms_of }
import ./day { Tally }
import ./handover { Handover }
import ./main { play }
import ./people { id_of, invited }
import ./samples { clock, sample_plan, step, with_break }
import ./tables { TableSettings }
import ./board
import ./offers { StepQuestion }
import ./steps
import ./counts
import ./days
import ./transfers { Transfer }
import ./volunteer_offers { VolunteerQuestion }
import ./planning

// This fails if a user can see or change what's another's, or use what's only for staff. It finds
// each export by itself, so keep it when you replace the example. If the app is meant to share
// something, list that here.
test "each route keeps users apart" with scenarios {
  set_time_limit(5m)
  access_test.run(play, set_up_users, [
    :shared("/_calls/account/join"),
    :shared("/_calls/reset/*"),
  ])
}

// The test above lets a `:shared` route send anything. This one plays a scene twice, changing only
// a secret, and fails if any route then sends an outsider something different. Copy it for each
// thing that your app hides, such as a private title or a bid.
test "only staff can tell what a member's email address is" with scenarios {
  set_time_limit(5m)
  two_worlds.run(play, worlds => {
    (admin, (bo, _)) = (signed_in("admin"), invited("bo"))
    _ = worlds.secretly_either(
      owner: admin,
      outsiders: [bo, anonymous()],
      () => admin.post_call(Server.people.invite("Ann", "ann@example.com", :volunteer)),
      () => admin.post_call(Server.people.invite("Ann", "amy@example.com", :volunteer)),
    )

    try_writes(bo, "none")
  })
}

test "a volunteer can't tell that a day exists until they captain one of its tables"
    with scenarios {
  set_time_limit(5m)
  two_worlds.run(play, worlds => {
    (admin, bo) = (signed_in("admin"), invited("bo").0)
    planning = Server.planning.create(sample_plan())
    _ = worlds.secretly(owner: admin, outsiders: [bo, anonymous()], () => admin.post_call(planning))
    try_writes(bo, admin.send(Server.days.list()).first()?.id else "none")
  })
}

// These are the writes that two_worlds can't make up by itself.
fn try_writes(outsider: TestClient, day_id: Str) {
  (plan, table) = (sample_plan(), TableSettings { name: "Table 1", captain_id: none })
  tally = Tally { packed: 5, at: clock(9, 0) }
  _ = outsider.post_call(Server.planning.create(plan))
  _ = outsider.post_call(Server.planning.update(day_id, Edit.of(plan.details, plan.details)))
  _ = outsider.post_call(Server.planning.delete(day_id, Seen.of(plan.details)))
  _ = outsider.post_call(Server.tables.update(day_id, 1, Edit.of(table, table)))
  _ = outsider.post_call(Server.counts.set_headcount(day_id, 1, Edit.of(0, 2)))
  _ = outsider.post_call(Server.counts.record_tally(day_id, Seen.of(none), tally))
  _ = outsider.post_call(Server.counts.clear_tally(day_id, Seen.of(none)))
  passing = Handover { step: step(2, 5), giver_id: 1, giver: "A", receiver_id: 3, receiver: "B" }
  question = StepQuestion { offer_id: 4, handover: passing, work: 5, volunteers: 1 }
  _ = outsider.post_call(Server.offers.accept(day_id, Seen.of(question)))
  _ = outsider.post_call(Server.offers.decline(day_id, 4))
  _ = outsider.post_call(Server.offers.take_back(day_id, 4))
  transfer = Transfer { count: 1, giver_id: 1, giver: "A", receiver_id: 3, receiver: "B" }
  asked = VolunteerQuestion { offer_id: 4, transfer, giver_volunteers: 2, work: 5, volunteers: 1 }
  _ = outsider.post_call(Server.volunteer_offers.accept(day_id, Seen.of(asked)))
  _ = outsider.post_call(Server.volunteer_offers.decline(day_id, 4))
  _ = outsider.post_call(Server.volunteer_offers.take_back(day_id, 4))
}

// List what a lower role may use after `except`, so that a route that's added later is refused too.
const only_for_admins = """
  /_calls/people/* except /_calls/people/list /_calls/people/invite /_calls/people/withdraw
  /_calls/people/set_disabled
  """

// This is called for each of two users, on one server. If the test can't make an export work, it
// prints a line to add here, and a release waits for that.
fn set_up_users(name: Str) -> Customer {
  (user, signed_out, admin) = (joined(name), joined("old-{name}"), signed_in("admin"))
  expect signed_out.post("/_calls/sign_out", "").status() == 204
  ((clerk, _), (leaver, leaver_id)) =
    (invited("clerk-{name}", :coordinator), invited("left-{name}", :coordinator))
  day_id = plan_day_for(admin, name)
  offer_volunteers(user, day_id)
  make_offers(user, day_id)
  add_disabled_captain(admin, day_id, "gone-{name}")
  user.send(Server.counts.record_tally(day_id, Seen.of(none), Tally { packed: 5, at: clock(9, 0) }))
  Customer {
    people: [user],
    staff: [copy admin, copy clerk],  // They may see every user's data.
    staff_only: [
      "/_calls/people/*", "/_calls/planning/*", "/_calls/seating/*", "/_calls/steps/*",
      "/_calls/tables/*",
    ],
    refused: [(signed_out, "/_calls/account/my_name"), (clerk, only_for_admins)],
    leavers: [(leaver, admin.new_call(Server.people.set_disabled(leaver_id, true)))],
  }
}

// Plans a day for today that has the user's name in it, and makes them the captain of every table.
fn plan_day_for(admin: TestClient, name: Str) -> Text {
  var plan = sample_plan()
  plan.details.title = "Kits for {name}"
  plan.details.date = time.Date { year: 2027, month: 3, day: 1 }
  plan.details = with_break(plan.details, clock(10, 30), clock(10, 45))
  day_id = admin.send(Server.planning.create(plan))
  for table in admin.send(Server.board.show(day_id)).tables {
    was = TableSettings { name: table.name, captain_id: none }
    change = Edit.of(was, TableSettings { ..was, captain_id: id_of(admin, name) })
    _ = admin.send(Server.tables.update(day_id, table.id, change))
    admin.send(Server.steps.add(day_id, Seen.of(table.end), "Check", 5, table.steps[0].id))
  }

  day_id
}

fn add_disabled_captain(admin: TestClient, day_id: Str, name: Str) {
  (table, id) = (copy admin.send(Server.board.show(day_id)).tables[2], invited(name).1)
  was = TableSettings { name: table.name, captain_id: table.captain?.id }
  _ = admin.send(Server.tables.update(day_id, table.id, Edit.of(was, TableSettings {
    ..was,
    captain_id: id,
  })))

  admin.send(Server.people.set_disabled(id, true))
}

// Sends each kind of call about an offer, and leaves one open.
fn make_offers(captain: TestClient, day_id: Str) {
  captain.send(Server.offers.decline(day_id, make_offer(captain, day_id)))
  captain.send(Server.offers.take_back(day_id, make_offer(captain, day_id)))
  _ = make_offer(captain, day_id)
}

fn make_offer(captain: TestClient, day_id: Str) -> Int {
  possible = captain.send(Server.board.show(day_id)).possible_step_offers
  captain.send(Server.offers.make(day_id, Seen.of(possible[0].terms)))
  captain.send(Server.board.show(day_id)).step_offers[0].question.offer_id
}

// The same, for volunteers.
fn offer_volunteers(captain: TestClient, day_id: Str) {
  table_id = captain.send(Server.board.show(day_id)).tables[0].id
  _ = captain.send(Server.counts.set_headcount(day_id, table_id, Edit.of(0, 5)))
  captain.send(Server.volunteer_offers.accept(day_id, Seen.of(offer_one(captain, day_id))))
  captain.send(Server.volunteer_offers.decline(day_id, offer_one(captain, day_id).offer_id))
  captain.send(Server.volunteer_offers.take_back(day_id, offer_one(captain, day_id).offer_id))
  _ = offer_one(captain, day_id)
}

fn offer_one(captain: TestClient, day_id: Str) -> VolunteerQuestion {
  tables = captain.send(Server.board.show(day_id)).tables
  terms = volunteer_terms_of(tables[0], tables[1], 1)
  captain.send(Server.volunteer_offers.make(day_id, Seen.of(terms)))
  copy captain.send(Server.board.show(day_id)).volunteer_offers[0].question
}
