// The first screen, which lists the packing days that this person has a part in.
import icons { Icon }
import locale
import ../../src/account
import ../../src/days { ListedDay }
import ./layout { Shell }
import ./wording

view DaysScreen() at "/" in Shell {
  live listed = await Server.days.list()
  live is_coordinator = await Server.account.is_staff()
  live coming = @listed.filter(it => not it.is_over)
  live past = @listed.filter(it => it.is_over).reversed()

  <title>"Packing days"</title>
  <header>
    <h1>"Packing days"</h1>
    if @is_coordinator {
      <a class="button primary" href="/days/new"><Icon name={icons.plus}/>"Plan a day"</a>
    }
  </header>
  if @coming.is_empty() {
    <p class="empty">
      if @is_coordinator {
        "No day is coming up. Plan one by listing the steps that go into a kit."
      } else {
        "You have no table yet. Once a coordinator makes you a captain, your day will appear here."
      }
    </p>
  } else {
    <ul class="days snug" aria-label="Coming up">
      for it in @coming { <DayCard listed={it}/> }
    </ul>
  }
  if not @past.is_empty() {
    <h2>"Past days"</h2>
    <ul class="days past snug" aria-label="Past days">
      for it in @past { <DayCard listed={it}/> }
    </ul>
  }
}

view DayCard(listed: ListedDay) {
  live details = listed.details

  <li class="card">
    <p class="date">
      <small>{locale.month_name(@details.date.month, short: true)}</small>
      <b>"{@details.date.day}"</b>
      <small>"{@details.date.year}"</small>
    </p>
    <div class="about">
      <h3><a href="/days/{listed.id}">{@details.title}</a></h3>
      <p class="muted">
        "{@details.kits.with_noun("kit", "kits")} · {listed.step_count.with_noun("step", "steps")} · {listed.table_count.with_noun("table", "tables")}"
      </p>
      if not listed.my_tables.is_empty() {
        <p>"You captain {locale.list(listed.my_tables)}"</p>
      }
    </div>
    if listed.is_finished or not listed.is_over { <Outlook listed={listed}/> }
  </li>
}

view Outlook(listed: ListedDay) {
  <div class="outlook row">
    if listed.offers_to_answer > 0 and not listed.is_over {
      <span class="badge primary">
        "{listed.offers_to_answer.with_noun("offer", "offers")} to answer"
      </span>
    }
    if listed.is_finished {
      <span class="badge success">"All packed"</span>
    } else if (listed.finish, listed.minutes_to_spare) is (some(finish), some(spare)) {
      is_late = spare < 0
      <span class="badge" class.danger={is_late} class.success={not is_late}>
        "Predicted {wording.clock(finish)} · {wording.margin(spare)}"
      </span>
    } else {
      <span class="badge warning">"Waiting for headcounts"</span>
    }
  </div>
}
