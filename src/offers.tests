import tasks
import test_tabs
import server/scenarios { kill, start }
import ./account { joined }
import ./crew {
  Crew, accept_step_as, counted_crew, layout, newest_question, no_longer_current, offer_step_as,
  offer_volunteers_as, set_disabled, set_headcount_as, step_terms_on,
}
import ./main { play }
import ./people { id_of, invited }
import ./volunteer_offers

with scenarios

const untouched = "Fold Line | Soap Note | Seal"

test "a step moves either way once it's accepted, even across a restart" {
  play(() => {
    crew = counted_crew()
    offer_step_as(crew.bo, crew, 1, 2)
    expect layout(crew) == untouched
    kill()
    start([])
    accept_step_as(crew.cy, crew, newest_question(crew))
    expect layout(crew) == "Fold Line | Soap | Note Seal"
    offer_step_as(crew.bo, crew, 1, 0)
    accept_step_as(crew.ann, crew, newest_question(crew))
    expect layout(crew) == "Fold Line Soap |  | Note Seal" and crew.board().step_offers.is_empty()
  })
}

test "only the two captains have a say in an offer" {
  play(() => {
    crew = counted_crew()
    expect offer_step_as(each(crew.cy, crew.admin), crew, 1, 2) fails e
      and e.message == "Only the captain of Table 2 can offer its steps."
    offer_step_as(crew.bo, crew, 1, 2)
    question = newest_question(crew)
    for person in [crew.ann, crew.bo, crew.admin] {
      expect accept_step_as(person, crew, question) fails e
        and e.message == "Only the receiving table's captain can answer an offer."
      expect person.send(Server.offers.decline(crew.day_id, question.offer_id)) fails e
        and e.kind is :forbidden
    }

    expect crew.cy.send(Server.offers.take_back(crew.day_id, question.offer_id)) fails e
      and e.message == "Only the captain who made an offer can take it back."
    expect accept_step_as(joined("mal"), crew, question) fails e and e.kind is :not_found
    expect layout(crew) == untouched and crew.board().step_offers.size == 1
  })
}

test "only an end step can be offered, once, to a neighbor that has a captain" {
  play(() => {
    crew = counted_crew()
    expect offer_step_as(crew.ann, crew, 0, each(0, 2)) fails e and e.message.contains("next to it")
    wrong_end = StepTerms { ..step_terms_on(crew, 1, 2), step: crew.table(1).steps[0] }
    expect crew.bo.send(Server.offers.make(crew.day_id, Seen.of(wrong_end))) fails e
      and e.message.starts_with("The line has changed")
    offer_step_as(crew.bo, crew, 1, 2)
    expect offer_step_as(crew.bo, crew, 1, 2) fails e
      and e.message == "You've already offered that step to Table 3."
    crew.set_captain(0, none)
    expect offer_step_as(crew.bo, crew, 1, 0) fails e
      and e.message == "Table 1 has no captain yet to accept it."
  })
}

type Ending = declined | taken_back | recounted | new_giver | new_receiver | other_step_gone

fn end_offer(crew: Crew, offer_id: Int, ending: Ending) {
  match ending {
    :declined => crew.cy.send(Server.offers.decline(crew.day_id, offer_id))
    :taken_back => crew.bo.send(Server.offers.take_back(crew.day_id, offer_id))
    :recounted => {
      set_headcount_as(crew.bo, crew, 1, 4)
      set_headcount_as(crew.bo, crew, 1, 3)
    }
    :new_giver => crew.set_captain(1, invited("di").1)
    :new_receiver => {
      crew.set_captain(2, none)
      crew.set_captain(2, id_of(crew.admin, "cy"))
    }
    :other_step_gone => {
      offer_step_as(crew.bo, crew, 1, 0)
      accept_step_as(crew.ann, crew, newest_question(crew))
    }
  }
}

test "an offer that has ended stays ended, even if things go back to how they were" {
  play(() => {
    crew = counted_crew()
    offer_step_as(crew.bo, crew, 1, 2)
    question = newest_question(crew)
    end_offer(crew, question.offer_id, Ending.all[each(0..6)])
    expect accept_step_as(crew.cy, crew, question) fails e and e.message == no_longer_current
    expect layout(crew).ends_with("Note | Seal")
  })
}

test "an offer outlasts a change to the receiving table, whose captain has to look again" {
  play(() => {
    crew = counted_crew()
    offer_step_as(crew.bo, crew, 1, 2)
    question = newest_question(crew)
    set_headcount_as(crew.admin, crew, 2, 1)
    expect accept_step_as(crew.cy, crew, question) fails e
      and e.message.starts_with("Your table has changed")
    accept_step_as(crew.cy, crew, newest_question(crew))
    expect layout(crew) == "Fold Line | Soap | Note Seal"
  })
}

test "of two neighbors who accept each other's steps at once, just one succeeds" {
  play(() => {
    crew = counted_crew()
    offer_step_as(crew.ann, crew, 0, 1)
    offer_step_as(crew.bo, crew, 1, 0)
    (open, receivers) = (crew.board().step_offers, [crew.bo, crew.ann])
    simulate(only: [], () => {
      replies = tasks.map_index(2, i => {
        receivers[i].post_call(Server.offers.accept(crew.day_id, Seen.of(open[i].question)))
      })

      expect replies.count(reply => reply.status() == 200) == 1
      expect layout(crew)
        == if replies[0].status() == 200 {
          "Fold | Line Soap Note | Seal"
        } else {
          "Fold Line Soap | Note | Seal"
        }
    })
  })
}

test "a step moves once, even if the server crashes or its disk fails" {
  play(() => {
    crew = counted_crew()
    offer_step_as(crew.bo, crew, 1, 2)
    accepting = Server.offers.accept(crew.day_id, Seen.of(newest_question(crew)))
    same_call = crew.cy.with_header("idempotency-key", "k1")
    _ = simulate(() => same_call.post_call(accepting))
    same_call.send(accepting)
    expect layout(crew) == "Fold Line | Soap | Note Seal"
  })
}

test "a call for one kind of offer doesn't answer the other kind" {
  play(() => {
    crew = counted_crew()
    offer_step_as(crew.bo, crew, 1, 2)
    (step_id, volunteers_id) =
      (newest_question(crew).offer_id, offer_volunteers_as(crew.bo, crew, 1, 2, 1))
    for (person, call) in [
      (crew.cy, Server.offers.decline(crew.day_id, volunteers_id)),
      (crew.bo, Server.offers.take_back(crew.day_id, volunteers_id)),
      (crew.cy, Server.volunteer_offers.decline(crew.day_id, step_id)),
      (crew.bo, Server.volunteer_offers.take_back(crew.day_id, step_id)),
    ] {
      expect person.send(call) fails e and e.message == no_longer_current
    }
  })
}

// ## A captain who can't sign in

test "an offer to a disabled captain is refused, until they're enabled or replaced" {
  play(() => {
    crew = counted_crew()
    set_disabled(crew, "bo", true)
    expect offer_step_as(crew.ann, crew, 0, 1) fails e
      and e.message == "The captain of Table 2 can't sign in, so nothing was offered."
    if each(true, false) {
      set_disabled(crew, "bo", false)
    } else {
      crew.set_captain(1, invited("di").1)
    }

    offer_step_as(crew.ann, crew, 0, 1)
  })
}

test "a disabled captain's offer can be accepted, but an earlier screen can't offer them a step"
    with test_tabs {
  play(() => {
    crew = counted_crew()
    offer_step_as(crew.bo, crew, 1, 0)
    tab = crew.tab(crew.ann)
    tab.set_network(:late_request(2s))
    tab.click("Offer Line to Table 2")
    set_disabled(crew, "bo", true)
    scenarios.wait(5s)
    expect tab.screen().contains("The captain of Table 2 can't sign in, so nothing was offered.")
    tab.set_network(:ok)
    tab.click("Accept Soap for Table 1")
    expect layout(crew) == "Fold Line Soap | Note | Seal"
    set_disabled(crew, "bo", false)
    scenarios.wait(5s)
    tab.click("Offer Soap to Table 2")
    expect crew.board().step_offers.size == 1
  })
}
