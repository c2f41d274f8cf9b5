// A captain's offer of volunteers to another table, and what keeps it current.
import ./line { Table }
import ./offer { have_own_ids }

// As with a step, the receiving table's work and headcount aren't here.
pub data VolunteerTerms {
  count: Int,
  giver_id: Int,
  giver_captain_id: Text,
  giver_work: Int,
  giver_volunteers: Int,
  receiver_id: Int,
  receiver_captain_id: Text,
}

pub data VolunteerOffer { id: Int, terms: VolunteerTerms, made_at: Moment }

// The terms of an offer that's made now, or none if these two tables can't have one of this many.
pub fn terms_between(
  tables: [Table],
  giver_id: Int,
  receiver_id: Int,
  count: Int,
) -> VolunteerTerms? {
  from = try line.position_of(tables, giver_id)
  to = try line.position_of(tables, receiver_id)
  if from == to or not 1 <= count <= tables[from].volunteers { return none }
  VolunteerTerms {
    count,
    giver_id,
    giver_captain_id: try tables[from].captain_id,
    giver_work: tables[from].work(),
    giver_volunteers: tables[from].volunteers,
    receiver_id,
    receiver_captain_id: try tables[to].captain_id,
  }
}

pub fn VolunteerOffer.is_current(self, tables: [Table]) -> Bool {
  claim if result { still_stand(@terms, tables) }

  // It doesn't lapse for any other reason, such as a change to the receiving table's headcount.
  claim if have_own_ids(tables) and still_stand(@terms, tables) { result }

  terms_between(tables, @terms.giver_id, @terms.receiver_id, @terms.count) == @terms
}

// Both tables are there, with the same captains. The giver's work and headcount are the same too.
spec fn still_stand(terms: VolunteerTerms, tables: [Table]) -> Bool {
  1 <= terms.count <= terms.giver_volunteers and any from in 0..tables.size {
    any to in 0..tables.size {
      from != to
        and tables[from].id == terms.giver_id
        and tables[to].id == terms.receiver_id
        and tables[from].captain_id == terms.giver_captain_id
        and tables[to].captain_id == terms.receiver_captain_id
        and tables[from].volunteers == terms.giver_volunteers
        and tables[from].steps.sum(step => Int(step.seconds)) == terms.giver_work
    }
  }
}

// The same offer once `sent` has been accepted, which is the one change of its table's headcount
// that it outlasts.
pub fn VolunteerOffer.after(self, sent: VolunteerTerms) -> VolunteerOffer {
  if @terms.giver_id != sent.giver_id { return self }
  giver_volunteers = @terms.giver_volunteers - sent.count
  VolunteerOffer { ..self, terms: VolunteerTerms { ..@terms, giver_volunteers } }
}

// Where the giving and the receiving tables stand. The offer has to be current.
pub fn VolunteerOffer.positions(self, tables: [Table]) -> (Size, Size) {
  from = line.position_of(tables, @terms.giver_id) else panic("a current offer has a giver")
  to = line.position_of(tables, @terms.receiver_id) else panic("a current offer has a receiver")
  (from, to)
}

// Such as "3 volunteers".
pub fn VolunteerTerms.people(self) -> Text { @count.with_noun("volunteer", "volunteers") }
