// The fields for a day's details, which planning a day and editing one share.
import editing { Draft }
import locale
import text_search
import widgets/combobox { Option }
import ../../src/day { Details }
import ../../src/planning
import ./layout { Field }
import ./wording

pub view DetailsFields(edit details: Draft<Details>, saved: Details? = none) {
  // The server allows any date that hasn't ended somewhere, and only the page knows this person's.
  var today = locale.local_date(Clock.now())
  live earliest = [@today, saved?.date].filter_map(it => it).min()
  var search = ""
  live zones = Server.planning.zones()

  <div class="fields">
    <Field label="Name of the day" value={edit @details.title} required/>
    <Field label="Place" value={edit @details.place}/>
    <div>
      <label>
        "Time zone"
        <combobox.SelectField
          value={edit @details.zone}
          options={@zones.map(
            all => all.map(option_for)
              .filter(it => text_search.contains(it.label, wording.zone(@search)))
          )}
          saved={(@details.zone.value() else none).map(option_for)}
          style.width="100%"
          placeholder="Type a large city"
          no_options="No zone has that name. Try a larger city."
          on.search={@search = value}
        />
      </label>
    </div>
  </div>
  <div class="fields short">
    <Field
      label="Date"
      type="date"
      min={@earliest.map(it => it.text())}
      value={edit @details.date}
      required
    />
    <Field label="Kits to pack" inputmode="numeric" value={edit @details.kits} required/>
    <Field label="Start at" type="time" value={edit @details.starts} required/>
    <Field label="Finish by" type="time" value={edit @details.ends} required/>
  </div>
  <div>
    <label>
      <input type="checkbox" checked={edit @details.break_times}/>"Stop for a break, such as lunch"
    </label>
  </div>
  if @details.break_times.is_on() {
    <div class="fields short">
      <Field label="Break begins" type="time" value={edit @details.break_times.begins} required/>
      <Field label="Break ends" type="time" value={edit @details.break_times.ends} required/>
    </div>
  }
}

fn option_for(zone: Text) -> Option { Option { value: zone, label: wording.zone(zone) } }
