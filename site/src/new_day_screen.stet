// Where a coordinator plans a day, and sees its tables take shape as they type.
import editing { Draft }
import locale
import router
import ../../share/outline { PlannedStep }
import ../../share/values { max_tables }
import ../../src/planning { NewDay }
import ./details_fields { DetailsFields }
import ./layout { Shell }
import ./wording

const example = """
  Fold and tape the box, 20
  Add the liner bag, 8

  Add soap and shampoo, 12
  Bag toothbrush and paste, 18
  Roll a washcloth, 16

  Add wool socks, 6
  Add comb and lip balm, 9
  Count out bandages, 15

  Add snack bars, 8
  Write a note, 40

  Check the kit, 14
  Seal and label, 18
  """

view NewDayScreen(like: Text? = none) at "/days/new" in Shell {
  live earlier = await Server.planning.starting_point(like)
  var device_zone = locale.zone_name()
  var draft = Draft<NewDay>.blank().preset((edit new) => {
    new.details.zone.set(@device_zone)
    if @earlier is some(it) { copy_from(it, edit new) }
  })

  <title>"Plan a packing day"</title>
  <h1>"Plan a packing day"</h1>
  <form
    edits={edit @draft}
    key={like else ""}
    on.submit={
      id = await Server.planning.create(form)
      router.push("/days/{id}")
    }
  >
    <DetailsFields details={edit @draft.details}/>
    <div class="columns">
      <div class="stack snug">
        <div>
          <label>
            "Steps, in order"
            <textarea value={edit @draft.steps} placeholder="Fold the box, 20" required></textarea>
          </label>
        </div>
        <p class="muted">
          "One step to a line: a name, then a comma or a tab, then whole seconds, which may be followed by “s” or “seconds”. Leave a blank line between tables."
        </p>
        if @draft.steps.text().is_blank() {
          <div class="row">
            <button type="button" on.click={@draft.steps.set(example)}>
              "Start from a sample care kit"
            </button>
          </div>
        }
      </div>
      <Preview text={@draft.steps.text()} on.rewrite={@draft.steps.set(value)}/>
    </div>
    <footer>
      <button class="primary">"Create the day"</button>
      <button type="button" on.click={router.push("/")}>"Cancel"</button>
    </footer>
  </form>
}

// Fills in all but the date and the zone.
fn copy_from(earlier: NewDay, edit new: Draft<NewDay>) {
  new.details.title.set(earlier.details.title)
  new.details.place.set(earlier.details.place)
  new.details.kits.set(earlier.details.kits)
  new.details.starts.set(earlier.details.starts)
  new.details.ends.set(earlier.details.ends)
  new.details.break_times.set(earlier.details.break_times)
  new.steps.set(earlier.steps)
}

type Reading = tables(List<List<PlannedStep>>) | mistake(Text)

fn reading_of(text: Str) -> Reading {
  :tables(outline.read(text) catch mistake { return :mistake(mistake.message) })
}

view Preview(text: Str, on.rewrite: Text) {
  <div class="preview stack snug">
    <h2>"Your line"</h2>
    match reading_of(text) {
      :mistake(message) => <p class="empty">{message}</p>
      :tables(tables) => {
        <EvenSplit tables={tables} on.rewrite={on.rewrite(value)}/>
        <ol class="list">
          for at, steps in tables key at {
            <li>
              <div>
                "Table {at + 1}"<small>{steps.map(step => Text(step.name)).join(" · ")}</small>
              </div>
              <b>{wording.length(steps.sum(step => Int(step.seconds)))}</b>
            </li>
          }
        </ol>
        <p class="muted">
          "Once the day is created, a step only moves when one captain offers it and the next accepts."
        </p>
      }
    }
  </div>
}

view EvenSplit(tables: List<List<PlannedStep>>, on.rewrite: Text) {
  live most = min(tables.sum(steps => steps.size), max_tables)

  fn split_over(count: Int) {
    on.rewrite(outline.write(outline.split_evenly(tables, count)))
  }

  <div class="row">
    <button type="button" class="small" on.click={split_over(tables.size)}>
      "Even out the work"
    </button>
    <button
      type="button"
      class="small"
      disabled={tables.size <= 1}
      on.click={split_over(tables.size - 1)}
    >
      "One table fewer"
    </button>
    <button
      type="button"
      class="small"
      disabled={tables.size >= @most}
      on.click={split_over(tables.size + 1)}
    >
      "One table more"
    </button>
  </div>
}
