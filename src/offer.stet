// A captain's offer to another table, and what keeps it current. It's of a step or of volunteers,
// and each kind has its own terms, at the end of this file.
import ./line { Step, Table }

pub data Offer<T> { id: Int, terms: T, made_at: Moment }

// All that the offering captain went by.
pub trait Terms: Equal + Copy + Owned {
  parties(self) -> Parties

  // The terms that the same offer would have if it were made now, or none if it couldn't be.
  renewed(self, tables: [Table]) -> Self?

  // How the history names what's offered.
  subject(self) -> Text

  // Whether what's offered can go between the tables at these positions.
  spec can_go(self, tables: [Table], from: Int, to: Int) -> Bool
}

// What the terms of both kinds say of the two tables. The receiver's work and headcount aren't
// here, since its captain sees those when they answer. Each kind lists these fields as its own,
// since that's how saved days and calls have them.
pub data Parties {
  giver_id: Int,
  giver_captain_id: Str,
  giver_work: Int,
  giver_volunteers: Int,
  receiver_id: Int,
  receiver_captain_id: Str,
}

pub fn Offer.is_current<T: Terms>(self, tables: [Table]) -> Bool {
  claim if result { still_stand(@terms, tables) }

  // It doesn't lapse for any other reason, such as a change to the receiving table's work.
  claim if have_own_ids(tables) and still_stand(@terms, tables) { result }

  @terms.renewed(tables) == @terms
}

// Both tables are there with the same captains, the giver's work and headcount are the same, and
// what's offered can still go.
spec fn still_stand<T: Terms>(terms: T, tables: [Table]) -> Bool {
  parties = terms.parties()
  any from in 0..tables.size {
    any to in 0..tables.size {
      tables[from].id == parties.giver_id
        and tables[to].id == parties.receiver_id
        and tables[from].captain_id == parties.giver_captain_id
        and tables[to].captain_id == parties.receiver_captain_id
        and tables[from].volunteers == parties.giver_volunteers
        and tables[from].steps.sum(step => Int(step.seconds)) == parties.giver_work
        and terms.can_go(tables, from, to)
    }
  }
}

// That's checked on every save.
pub spec fn have_own_ids(tables: [Table]) -> Bool {
  every i in 0..tables.size {
    every j in 0..i { tables[i].id != tables[j].id }
  }
}

// Where the giving and the receiving tables stand. The offer has to be current.
pub fn Offer.positions<T: Terms>(self, tables: [Table]) -> (Size, Size) {
  parties = @terms.parties()
  from = line.position_of(tables, parties.giver_id) else panic("a current offer has a giver")
  to = line.position_of(tables, parties.receiver_id) else panic("a current offer has a receiver")
  (from, to)
}

pub fn close<T: Terms>(edit offers: List<Offer<T>>, offer_id: Int) {
  claim every open in old offers { offers.has(open) == (open.id != offer_id) }

  offers.retain(open => open.id != offer_id)
}

// ## A step

pub data StepTerms {
  step: Step,
  giver_id: Int,
  giver_captain_id: Text,
  giver_work: Int,
  giver_volunteers: Int,
  receiver_id: Int,
  receiver_captain_id: Text,
}

// The terms of an offer that's made now, or none if these two tables can't have one.
pub fn step_terms(tables: [Table], giver_id: Int, receiver_id: Int) -> StepTerms? {
  from = try line.position_of(tables, giver_id)
  to = try line.position_of(tables, receiver_id)
  StepTerms {
    step: try line.step_to_pass(tables, from, to),
    giver_id,
    giver_captain_id: try tables[from].captain_id,
    giver_work: tables[from].work(),
    giver_volunteers: tables[from].volunteers,
    receiver_id,
    receiver_captain_id: try tables[to].captain_id,
  }
}

pub StepTerms is Terms {
  fn parties(self) -> Parties {
    Parties {
      giver_id: @giver_id,
      giver_captain_id: @giver_captain_id,
      giver_work: @giver_work,
      giver_volunteers: @giver_volunteers,
      receiver_id: @receiver_id,
      receiver_captain_id: @receiver_captain_id,
    }
  }

  fn renewed(self, tables: [Table]) -> StepTerms? { step_terms(tables, @giver_id, @receiver_id) }
  fn subject(self) -> Text { "“{@step.name}”" }

  // The tables are neighbors, and the step is at that end of its table, as it was.
  spec fn can_go(self, tables: [Table], from: Int, to: Int) -> Bool {
    (to == from - 1 and tables.get(from)?.steps.first() == @step)
      or (to == from + 1 and tables.get(from)?.steps.last() == @step)
  }
}

// ## Volunteers

pub data VolunteerTerms {
  count: Int,
  giver_id: Int,
  giver_captain_id: Text,
  giver_work: Int,
  giver_volunteers: Int,
  receiver_id: Int,
  receiver_captain_id: Text,
}

// The terms of an offer that's made now, or none if these two tables can't have one of this many.
pub fn volunteer_terms(
  tables: [Table],
  giver_id: Int,
  receiver_id: Int,
  count: Int,
) -> VolunteerTerms? {
  from = try line.position_of(tables, giver_id)
  to = try line.position_of(tables, receiver_id)
  if from == to or not 1 <= count <= tables[from].volunteers { return none }
  VolunteerTerms {
    count,
    giver_id,
    giver_captain_id: try tables[from].captain_id,
    giver_work: tables[from].work(),
    giver_volunteers: tables[from].volunteers,
    receiver_id,
    receiver_captain_id: try tables[to].captain_id,
  }
}

pub VolunteerTerms is Terms {
  fn parties(self) -> Parties {
    Parties {
      giver_id: @giver_id,
      giver_captain_id: @giver_captain_id,
      giver_work: @giver_work,
      giver_volunteers: @giver_volunteers,
      receiver_id: @receiver_id,
      receiver_captain_id: @receiver_captain_id,
    }
  }

  fn renewed(self, tables: [Table]) -> VolunteerTerms? {
    volunteer_terms(tables, @giver_id, @receiver_id, @count)
  }

  fn subject(self) -> Text { @count.with_noun("volunteer", "volunteers") }

  // Any other table will do, and the giver has that many.
  spec fn can_go(self, _tables: [Table], from: Int, to: Int) -> Bool {
    from != to and 1 <= @count <= @giver_volunteers
  }
}

// The same terms once another offer of volunteers has been accepted. If both were made on the same
// table's headcount, they follow it down, and so outlast that one change to it.
pub fn VolunteerTerms.after(self, accepted: VolunteerTerms) -> VolunteerTerms {
  if (@giver_id, @giver_volunteers) != (accepted.giver_id, accepted.giver_volunteers) {
    return self
  }

  VolunteerTerms { ..self, giver_volunteers: @giver_volunteers - accepted.count }
}
