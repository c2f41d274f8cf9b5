// A step that could pass between two tables.
import ./advice_spec { end_step, is_handover }
import ./line { Step, Table }

pub data Handover { step: Step, giver_id: Int, giver: Text, receiver_id: Int, receiver: Text }

pub fn between(tables: [Table], from: Int, to: Int) -> Handover? {
  claim if result is some(passing) {
    is_handover(passing, tables, from, to)
  } else {
    end_step(tables, from, to) is none
  }

  step = try line.step_to_pass(tables, from, to)
  (giver, receiver) = (tables[from], tables[to])
  Handover {
    step,
    giver_id: giver.id,
    giver: giver.name,
    receiver_id: receiver.id,
    receiver: receiver.name,
  }
}
