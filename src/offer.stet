// A captain's offer of a step to the next table, and what keeps it current.
import ./line { Step, Table }

// All that the offering captain went by. The receiving table's work and headcount aren't here,
// since its captain sees those when they answer.
pub data StepTerms {
  step: Step,
  giver_id: Int,
  giver_captain_id: Text,
  giver_work: Int,
  giver_volunteers: Int,
  receiver_id: Int,
  receiver_captain_id: Text,
}

pub data Offer { id: Int, terms: StepTerms, made_at: Moment }

// The terms of an offer that's made now, or none if these two tables can't have one.
pub fn terms_between(tables: [Table], giver_id: Int, receiver_id: Int) -> StepTerms? {
  from = try line.position_of(tables, giver_id)
  to = try line.position_of(tables, receiver_id)
  StepTerms {
    step: try line.step_to_pass(tables, from, to),
    giver_id,
    giver_captain_id: try tables[from].captain_id,
    giver_work: tables[from].work(),
    giver_volunteers: tables[from].volunteers,
    receiver_id,
    receiver_captain_id: try tables[to].captain_id,
  }
}

pub fn Offer.is_current(self, tables: [Table]) -> Bool {
  claim if result { still_stand(@terms, tables) }

  // It doesn't lapse for any other reason, such as a change to the receiving table's work.
  claim if have_own_ids(tables) and still_stand(@terms, tables) { result }

  terms_between(tables, @terms.giver_id, @terms.receiver_id) == @terms
}

// The step is at that end of its table, as it was, between neighbors who have the same captains.
// The offering table's work and headcount are the same too.
spec fn still_stand(terms: StepTerms, tables: [Table]) -> Bool {
  any from in 0..tables.size {
    any to in 0..tables.size {
      tables[from].id == terms.giver_id
        and tables[to].id == terms.receiver_id
        and tables[from].captain_id == terms.giver_captain_id
        and tables[to].captain_id == terms.receiver_captain_id
        and tables[from].volunteers == terms.giver_volunteers
        and tables[from].steps.sum(step => Int(step.seconds)) == terms.giver_work
        and ((to == from - 1 and tables[from].steps.first() == terms.step)
          or (to == from + 1 and tables[from].steps.last() == terms.step))
    }
  }
}

// That's checked on every save.
pub spec fn have_own_ids(tables: [Table]) -> Bool {
  every i in 0..tables.size {
    every j in 0..i { tables[i].id != tables[j].id }
  }
}

// Where the giving and the receiving tables stand. The offer has to be current.
pub fn Offer.positions(self, tables: [Table]) -> (Size, Size) {
  from = line.position_of(tables, @terms.giver_id) else panic("a current offer has a giver")
  to = line.position_of(tables, @terms.receiver_id) else panic("a current offer has a receiver")
  (from, to)
}
