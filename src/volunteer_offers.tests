import calls { Edit }
import tasks
import server/scenarios { kill, start }
import ./account { joined }
import ./board
import ./crew {
  Crew, accepting_volunteers, applying, finish_of, hand_on, late_crew, no_longer_current,
  offer_step_as, offer_volunteers_as, open_counts, set_disabled, set_headcount_as,
  volunteer_terms_of, wait_until,
}
import ./main { play }
import ./people { id_of, invited }
import ./tables { Removal, TableSettings }
import ./days

with scenarios

test "a table has one offer open to each other table, and they don't exceed its headcount" {
  play(() => {
    crew = late_crew()
    _ = offer_volunteers_as(crew.ann, crew, 0, 2, 3)
    expect offer_volunteers_as(crew.ann, crew, 0, 1, 4) fails e
      and e.message == "Table 1 has 3 volunteers left to offer."
    expect offer_volunteers_as(crew.ann, crew, 0, 2, 1) fails e
      and e.message == "You've already offered volunteers to Table 3."
    _ = offer_volunteers_as(crew.ann, crew, 0, 1, 3)
    _ = offer_volunteers_as(crew.bo, crew, 1, 2, 2)
    kill()
    start([])
    expect open_counts(crew) == [3, 3, 2] and crew.headcounts() == [6, 3, 3]
    expect [crew.ann, crew.bo, crew.cy].map(it => it.send(Server.days.list())[0].offers_to_answer)
      == [0, 1, 2]
  })
}

test "an offer is of one or more, to another table whose captain can sign in" {
  play(() => {
    crew = late_crew()
    for (to, count) in [(0, 1), (1, 0), (1, -1), (1, Int.min_value())] {
      expect offer_volunteers_as(crew.ann, crew, 0, to, count) fails e
        and e.message == "Offer one or more volunteers, to another table."
    }

    expect offer_volunteers_as(crew.ann, crew, 0, 1, Int.max_value()) fails e and e.kind is :invalid
    crew.set_captain(1, none)
    expect offer_volunteers_as(crew.ann, crew, 0, 1, 1) fails e
      and e.message == "Table 2 has no captain yet to accept them."
    set_disabled(crew, "cy", true)
    expect offer_volunteers_as(crew.ann, crew, 0, 2, 1) fails e
      and e.message == "The captain of Table 3 can't sign in, so nothing was offered."
  })
}

test "an offer is made on the terms that were seen, or not at all" {
  play(() => {
    crew = late_crew()
    terms = volunteer_terms_of(crew.table(0), crew.table(2), 3)
    stale = Server.volunteer_offers.make(crew.day_id, Seen.of(terms))
    match each(0..3) {
      0 => set_headcount_as(crew.admin, crew, 0, 3)
      1 => hand_on(crew, 0)
      else => crew.set_captain(2, invited("di").1)
    }

    expect crew.ann.send(stale) fails e and e.message.starts_with("The line has changed")
  })
}

test "only the two captains have a say in an offer of volunteers" {
  play(() => {
    crew = late_crew()
    expect offer_volunteers_as(each(crew.cy, crew.admin), crew, 0, 2, 3) fails e
      and e.message == "Only the captain of Table 1 can offer its volunteers."
    expect offer_volunteers_as(joined("mal"), crew, 0, 2, 3) fails e and e.kind is :not_found
    id = offer_volunteers_as(crew.ann, crew, 0, 2, 3)
    for person in [crew.ann, crew.bo, crew.admin] {
      expect person.send(accepting_volunteers(crew, id)) fails e
        and e.message == "Only the receiving table's captain can answer an offer."
      expect person.send(Server.volunteer_offers.decline(crew.day_id, id)) fails e
        and e.message == "Only the receiving table's captain can answer an offer."
    }

    for person in [crew.bo, crew.cy, crew.admin] {
      expect person.send(Server.volunteer_offers.take_back(crew.day_id, id)) fails e
        and e.message == "Only the captain who made an offer can take it back."
    }

    expect open_counts(crew) == [3]
  })
}

type Ending =
  | declined
  | taken_back
  | recounted
  | new_giver
  | new_receiver
  | step_given
  | seating_applied

fn end_offer(crew: Crew, offer_id: Int, ending: Ending) {
  match ending {
    :declined => crew.cy.send(Server.volunteer_offers.decline(crew.day_id, offer_id))
    :taken_back => crew.ann.send(Server.volunteer_offers.take_back(crew.day_id, offer_id))
    :recounted => for volunteers in [5, 6] { set_headcount_as(crew.ann, crew, 0, volunteers) }
    :new_giver => for id in [invited("di").1, id_of(crew.admin, "ann")] { crew.set_captain(0, id) }
    :new_receiver => for id in [invited("di").1, id_of(crew.admin, "cy")] {
      crew.set_captain(2, id)
    }
    :step_given => hand_on(crew, 0)
    :seating_applied => crew.admin.send(applying(crew))
  }
}

test "an offer of volunteers that has ended stays ended, and a captain is told" {
  play(() => {
    crew = late_crew()
    (id, ending) = (offer_volunteers_as(crew.ann, crew, 0, 2, 1), Ending.all[each(0..7)])
    late = accepting_volunteers(crew, id)
    end_offer(crew, id, ending)
    expect open_counts(crew).is_empty()
    for answer in [late, Server.volunteer_offers.decline(crew.day_id, id)] {
      expect crew.cy.send(answer) fails e and e.message == no_longer_current
    }

    (told, news) = match ending {
      :declined => (crew.ann, "cy declined 1 volunteer.")
      :taken_back => (crew.cy, "ann took back the offer of 1 volunteer.")
      else => (crew.ann, "The offer of 1 volunteer lapsed, since its tables changed.")
    }

    expect told.send(Server.board.show(crew.day_id)).events
      .any(it => it.is_news and it.text == news)
  })
}

test "an offer of volunteers lapses when either table is removed" {
  play(() => {
    crew = late_crew()
    crew.admin.send(Server.tables.add(crew.day_id, :after, crew.table(2).id))
    crew.set_captain(3, id_of(crew.admin, "cy"))
    set_headcount_as(crew.cy, crew, 3, 2)
    _ = offer_volunteers_as(crew.cy, crew, 3, 0, 2)
    _ = offer_volunteers_as(crew.ann, crew, 0, 3, 4)
    _ = offer_volunteers_as(crew.ann, crew, 0, 1, 1)
    table = crew.table(3)
    removal = Removal { table_id: table.id, captain_id: table.captain?.id, volunteers: 2 }
    crew.admin.send(Server.tables.remove(crew.day_id, Seen.of(removal)))
    expect open_counts(crew) == [1]
  })
}

test "an offer of volunteers outlasts new names, new neighbors and the receiver's changes" {
  play(() => {
    crew = late_crew()
    _ = offer_volunteers_as(crew.ann, crew, 0, 2, 3)
    hand_on(crew, 1)
    set_headcount_as(crew.cy, crew, 2, 9)
    table = crew.table(0)
    was = TableSettings { name: table.name, captain_id: table.captain?.id }
    renaming = Edit.of(was, TableSettings { ..was, name: "Boxes" })
    _ = crew.admin.send(Server.tables.update(crew.day_id, table.id, renaming))
    crew.admin.send(Server.tables.add(crew.day_id, :before, table.id))
    set_disabled(crew, "cy", true)
    expect open_counts(crew) == [3]
  })
}

// ## Accepting

test "accepting changes both headcounts from that minute, and the table's other offer stays" {
  play(() => {
    crew = late_crew()
    (three, one) =
      (offer_volunteers_as(crew.ann, crew, 0, 2, 3), offer_volunteers_as(crew.ann, crew, 0, 1, 1))
    wait_until(11, 0)
    crew.cy.send(accepting_volunteers(crew, three))
    expect crew.headcounts() == [3, 3, 6] and finish_of(crew) == "16:08"
    news = crew.ann.send(Server.board.show(crew.day_id)).events.filter(it => it.is_news)
    expect news.map(it => it.text) == ["cy accepted 3 volunteers from Table 1 for Table 3."]
    kill()
    start([])
    wait_until(11, 30)
    crew.bo.send(accepting_volunteers(crew, one))
    expect crew.headcounts() == [2, 4, 6] and finish_of(crew) == "15:44"
    expect open_counts(crew).is_empty()
  })
}

test "accepting makes both tables' offers of steps lapse, and the receiver's of volunteers" {
  play(() => {
    crew = late_crew()
    for from, captain in [crew.ann, crew.bo, crew.cy] {
      offer_step_as(captain, crew, from, if from == 1 { 0 } else { 1 })
    }

    _ = offer_volunteers_as(crew.bo, crew, 1, 2, 2)
    _ = offer_volunteers_as(crew.cy, crew, 2, 0, 1)
    crew.cy.send(accepting_volunteers(crew, offer_volunteers_as(crew.ann, crew, 0, 2, 3)))
    expect crew.board().step_offers.map(it => it.question.handover.giver) == ["Table 2"]
    expect open_counts(crew) == [2]
  })
}

test "a table can be filled to 500 and no further, and the offer waits meanwhile" {
  play(() => {
    crew = late_crew()
    id = offer_volunteers_as(crew.ann, crew, 0, 2, 6)
    set_headcount_as(crew.cy, crew, 2, 495)
    expect crew.cy.send(accepting_volunteers(crew, id)) fails e
      and e.message == "Table 3 would have over 500 volunteers."
    expect crew.headcounts() == [6, 3, 495] and open_counts(crew) == [6]
    set_headcount_as(crew.cy, crew, 2, 494)
    crew.cy.send(accepting_volunteers(crew, id))
    expect crew.headcounts() == [0, 3, 500]
  })
}

test "a captain has to look again if either table has changed since they saw the offer" {
  play(() => {
    crew = late_crew()
    id = offer_volunteers_as(crew.ann, crew, 0, 2, 3)
    stale = accepting_volunteers(crew, id)
    match each(0..3) {
      0 => set_headcount_as(crew.admin, crew, 2, 9)
      1 => hand_on(crew, 1)
      else => crew.bo.send(accepting_volunteers(crew, offer_volunteers_as(crew.ann, crew, 0, 1, 3)))
    }

    expect crew.cy.send(stale) fails e and e.message.starts_with("One of the tables has changed")
    crew.cy.send(accepting_volunteers(crew, id))
  })
}

test "an offer that has outlasted an acceptance lapses if the headcount is put back" {
  play(() => {
    crew = late_crew()
    _ = offer_volunteers_as(crew.ann, crew, 0, 1, 1)
    crew.cy.send(accepting_volunteers(crew, offer_volunteers_as(crew.ann, crew, 0, 2, 3)))
    set_headcount_as(crew.ann, crew, 0, 6)
    expect open_counts(crew).is_empty()
  })
}

test "when three captains accept at once, nobody is lost or counted twice" {
  play(() => {
    crew = late_crew()
    ids = [
      offer_volunteers_as(crew.bo, crew, 1, 0, 2),
      offer_volunteers_as(crew.ann, crew, 0, 1, 1),
      offer_volunteers_as(crew.ann, crew, 0, 2, 3),
    ]
    (answers, captains) =
      (ids.map(id => accepting_volunteers(crew, id)), [crew.ann, crew.bo, crew.cy])
    simulate(only: [], () => {
      replies = tasks.map_index(3, i => captains[i].post_call(answers[i]))
      winners = [0, 1, 2].filter(i => replies[i].status() == 200)
      expect winners.size == 1
      expect crew.headcounts() == [[8, 1, 3], [5, 4, 3], [3, 3, 6]][winners[0]]
    })
  })
}

test "volunteers move once, even if the server crashes or its disk fails" {
  play(() => {
    crew = late_crew()
    answer = accepting_volunteers(crew, offer_volunteers_as(crew.ann, crew, 0, 2, 3))
    same_call = crew.cy.with_header("idempotency-key", "k1")
    _ = simulate(() => same_call.post_call(answer))
    same_call.send(answer)
    expect crew.headcounts() == [3, 3, 6]
  })
}
