// What scenes are made of: a day on the running server, its people, and what they see and do.
// Tables are given by their positions, from 0.
//
// A helper such as `counting` only returns the call that a screen would send now, so that a scene
// can choose who sends it, or hold it back until it's stale.
import calls { Edit, ExportCall, Seen }
import test_tabs { BrowserTab, css }
import time
import server/scenarios { TestClient, checkpoint, wait }
import ../share/values { Headcount }
import ./account { signed_in }
import ./board { Board, ShownTable }
import ./counts
import ./day { Details, Tally }
import ./offer { StepTerms, VolunteerTerms }
import ./offers { StepQuestion }
import ./people { id_of, invited }
import ./planning { NewDay }
import ./samples { chicago_details, sample_plan }
import ./seating
import ./tables { TableSettings }
import ./volunteer_offers

// Ann, Bo and Cy captain the day's tables in that order, as far as it has any.
pub data Crew { day_id: Text, admin: TestClient, ann: TestClient, bo: TestClient, cy: TestClient }

// ## Beginning a scene

// Plans a day, chooses its captains and enters these headcounts.
pub fn new_crew(plan: NewDay = sample_plan(), headcounts: [Int] = []) -> Crew {
  crew = crew_for(signed_in("admin").send(Server.planning.create(plan)))
  enter_headcounts(crew, headcounts)
  crew
}

// The sample day. With these headcounts, the tables' loads are 15, 20 and 6 seconds.
pub fn counted_crew(headcounts: [Int] = [2, 3, 4]) -> Crew { new_crew(sample_plan(), headcounts) }

// The day in Chicago. The pace is 20 seconds, and the finish is 14:02.
pub fn chicago_crew(
  headcounts: [Int] = [3, 2],
  details: Details = chicago_details(),
  steps: Str = "Fold, 20\nFill, 40\n\nSeal, 20",
) -> Crew {
  new_crew(NewDay { details, steps }, headcounts)
}

// A longer one, whose tables have 28, 46 and 72 seconds of work. The finish is 19:03.
pub fn late_crew(headcounts: [Int] = [6, 3, 3]) -> Crew {
  steps = "Fold, 20\nLine, 8\n\nSoap, 12\nSocks, 18\nSnacks, 16\n\nNote, 40\nSeal, 14\nLabel, 18"
  chicago_crew(headcounts, Details { ..chicago_details(), kits: 1_500 }, steps)
}

// Chooses the captains of a day that's already saved.
pub fn crew_for(day_id: Str) -> Crew {
  admin = signed_in("admin")
  ((ann, ann_id), (bo, bo_id), (cy, cy_id)) = (invited("ann"), invited("bo"), invited("cy"))
  crew = Crew { day_id, admin, ann, bo, cy }
  ids = [ann_id, bo_id, cy_id]
  for at in 0..crew.board().tables.size { crew.set_captain(at, ids[at]) }
  crew
}

// ## The clock in Chicago

// Counted from midnight in Chicago, where a scene starts at 3:00.
pub fn second_now() -> Int {
  checkpoint().at / 1_000 - (chicago_details().date.start_of_day() + 6h).seconds()
}

pub fn wait_until(hour: Int, minute: Int, second: Int = 0) {
  wait(1s * (hour * 3_600 + minute * 60 + second - second_now()))
}

// ## What the day shows

pub fn Crew.board(self) -> Board { @admin.send(Server.board.show(@day_id)) }
pub fn Crew.table(self, at: Int) -> ShownTable { copy @board().tables[at] }
pub fn Crew.headcounts(self) -> List<Int> { @board().tables.map(table => Int(table.volunteers)) }
pub fn Crew.tab(self, person: TestClient) -> BrowserTab { person.open_tab("/days/{@day_id}") }

// Such as "14:02".
pub fn finish_of(crew: Crew) -> Text? {
  crew.board().forecast.map(it => "{it.finish / 60}:{Int(it.finish % 60).zero_pad(2)}")
}

// Such as "Fold Line | Soap Note | Seal", which is how a new crew's line begins.
pub fn layout(crew: Crew) -> Text {
  crew.board().tables.map(table => table.steps.map(step => Text(step.name)).join(" ")).join(" | ")
}

pub fn needs_on(tab: BrowserTab) -> List<Text> { tab.texts(css("#staffing tbody td:nth-child(3)")) }

// ## Changing the plan

pub fn Crew.set_captain(self, at: Int, captain_id: Text?) {
  table = @table(at)
  was = TableSettings { name: table.name, captain_id: table.captain?.id }
  change = Edit.of(was, TableSettings { ..was, captain_id })
  _ = @admin.send(Server.tables.update(@day_id, table.id, change))
}

pub fn set_disabled(crew: Crew, name: Str, is_disabled: Bool) {
  crew.admin.send(Server.people.set_disabled(id_of(crew.admin, name), is_disabled))
}

pub fn editing(crew: Crew, details: Details) -> ExportCall<Details> {
  Server.planning.update(crew.day_id, Edit.of(crew.board().details, details))
}

pub fn edit_details(crew: Crew, details: Details) { _ = crew.admin.send(editing(crew, details)) }

pub fn set_plan(crew: Crew, kits: Int) {
  edit_details(crew, Details { ..crew.board().details, kits })
}

// ## Counting volunteers and kits

pub fn set_headcount_as(person: TestClient, crew: Crew, at: Int, volunteers: Headcount) {
  table = crew.table(at)
  change = Edit.of(table.volunteers, volunteers)
  _ = person.send(Server.counts.set_headcount(crew.day_id, table.id, change))
}

pub fn enter_headcounts(crew: Crew, headcounts: [Int]) {
  for at, volunteers in headcounts { set_headcount_as(crew.admin, crew, at, volunteers) }
}

pub fn applying(crew: Crew) -> ExportCall<()> {
  some(:better(found)) = crew.board().seating else panic("nobody needs to move")
  Server.seating.apply(crew.day_id, Seen.of(found.basis))
}

pub fn counting(crew: Crew, packed: Int, at: time.TimeOfDay) -> ExportCall<()> {
  Server.counts.record_tally(crew.day_id, Seen.of(crew.board().tally), Tally { packed, at })
}

pub fn count_kits(crew: Crew, packed: Int, at: time.TimeOfDay) {
  crew.ann.send(counting(crew, packed, at))
}

pub fn clear_count(crew: Crew) {
  crew.bo.send(Server.counts.clear_tally(crew.day_id, Seen.of(crew.board().tally)))
}

// ## Offers

pub const no_longer_current =
  "That offer is no longer current. It was answered or taken back, or its tables have changed."

pub fn step_terms_on(crew: Crew, from: Int, to: Int) -> StepTerms {
  (giver, receiver) = (crew.table(from), crew.table(to))
  step = (if to < from { giver.steps.first() } else { giver.steps.last() }) else never
  StepTerms {
    step,
    giver_id: giver.id,
    giver_captain_id: giver.captain?.id else "",
    giver_work: giver.work,
    giver_volunteers: giver.volunteers,
    receiver_id: receiver.id,
    receiver_captain_id: receiver.captain?.id else "",
  }
}

pub fn offer_step_as(person: TestClient, crew: Crew, from: Int, to: Int) {
  person.send(Server.offers.make(crew.day_id, Seen.of(step_terms_on(crew, from, to))))
}

// Of the newest offer of a step.
pub fn newest_question(crew: Crew) -> StepQuestion {
  copy (crew.board().step_offers.last() else panic("there's no offer")).question
}

pub fn accept_step_as(person: TestClient, crew: Crew, question: StepQuestion) {
  person.send(Server.offers.accept(crew.day_id, Seen.of(question)))
}

// Has a table's captain offer its last step to the next table, whose captain accepts.
pub fn hand_on(crew: Crew, from: Int) {
  captains = [crew.ann, crew.bo, crew.cy]
  offer_step_as(captains[from], crew, from, from + 1)
  accept_step_as(captains[from + 1], crew, newest_question(crew))
}

pub fn volunteer_terms_of(giver: ShownTable, receiver: ShownTable, count: Int) -> VolunteerTerms {
  VolunteerTerms {
    count,
    giver_id: giver.id,
    giver_captain_id: giver.captain?.id else "",
    giver_work: giver.work,
    giver_volunteers: giver.volunteers,
    receiver_id: receiver.id,
    receiver_captain_id: receiver.captain?.id else "",
  }
}

// Returns the offer's id.
pub fn offer_volunteers_as(person: TestClient, crew: Crew, from: Int, to: Int, count: Int) -> Int {
  terms = volunteer_terms_of(crew.table(from), crew.table(to), count)
  person.send(Server.volunteer_offers.make(crew.day_id, Seen.of(terms)))
  crew.board().volunteer_offers.last()?.question.offer_id else never
}

pub fn accepting_volunteers(crew: Crew, offer_id: Int) -> ExportCall<()> {
  shown = crew.board()
  open = shown.volunteer_offers.first_where(it => it.question.offer_id == offer_id) else never
  Server.volunteer_offers.accept(crew.day_id, Seen.of(open.question))
}

pub fn open_counts(crew: Crew) -> List<Int> {
  crew.board().volunteer_offers.map(open => open.question.transfer.count)
}
