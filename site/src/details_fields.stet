// The fields for a day's details, which planning a day and editing one share.
import editing { Draft }
import locale
import time
import ../../src/day { Details }
import ./layout { Field }

pub view DetailsFields(edit details: Draft<Details>, saved_date: time.Date? = none) {
  // The server allows any date that hasn't ended somewhere, and only the page knows this person's.
  var today = locale.local_date(Clock.now())
  live earliest = [@today, saved_date].filter_map(it => it).min()

  <div class="fields">
    <Field label="Name of the day" value={edit @details.title} required/>
    <Field label="Place" value={edit @details.place}/>
  </div>
  <div class="fields short">
    <Field
      label="Date"
      type="date"
      min={@earliest.map(it => it.text())}
      value={edit @details.date}
      required
    />
    <Field label="Kits to pack" inputmode="numeric" value={edit @details.kits} required/>
    <Field label="Start at" type="time" value={edit @details.starts} required/>
    <Field label="Finish by" type="time" value={edit @details.ends} required/>
  </div>
}
