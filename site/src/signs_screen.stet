// A sign for each table, to print and stand on it, which tells its volunteers what to do.
import icons { Icon }
import ../../src/board { Board }
import ./layout { Shell }
import ./wording

view SignsScreen(id: Text) at "/days/{id}/signs" in Shell {
  live shown = await Server.board.show(id)

  <title>"Table signs for {@shown.details.title}"</title>
  <header>
    <hgroup>
      <h1>"Table signs"</h1>
      <p>"One sheet for each table. Print them again after a handover."</p>
    </hgroup>
    <a class="button" href="/days/{id}">"Back to the line"</a>
    <button class="primary" on.click={Window.print()}><Icon name={icons.printer}/>"Print"</button>
  </header>
  <div class="signs snug">
    for at, table in @shown.tables key table.id { <Sign shown={@shown} at={at}/> }
  </div>
}

view Sign(shown: Board, at: Int) {
  table = shown.tables.get(at) else return
  first_number = shown.tables[..at].sum(it => it.steps.size) + 1

  <article class="card sign">
    <p class="muted">{shown.details.title}</p>
    <h2>{table.name}</h2>
    <p class="muted">
      if table.captain is some(captain) { "Captain {captain.name} · " }
      {wording.volunteers(table.volunteers)}
    </p>
    <ol>
      for place, step in table.steps {
        <li>
          <b>"{first_number + place}"</b> <span>{step.name}</span> <small>"{step.seconds} s"</small>
        </li>
      }
    </ol>
    <p class="then">
      if shown.tables[at + 1..].first_where(it => not it.steps.is_empty()) is some(next) {
        "Pass the kit to {next.name}."
      } else {
        "The kit is done."
      }
    </p>
  </article>
}
