// The fields for a day's details, which planning a day and editing one share.
import editing { Draft }
import ../../src/day { Details }
import ./layout { Field }

pub view DetailsFields(edit details: Draft<Details>) {
  <div class="fields">
    <Field label="Name of the day" value={edit @details.title} required/>
    <Field label="Place" value={edit @details.place}/>
  </div>
  <div class="fields short">
    <Field label="Date" type="date" value={edit @details.date} required/>
    <Field label="Kits to pack" inputmode="numeric" value={edit @details.kits} required/>
    <Field label="Start at" type="time" value={edit @details.starts} required/>
    <Field label="Finish by" type="time" value={edit @details.ends} required/>
  </div>
}
