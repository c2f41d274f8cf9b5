// How many kits are packed so far. On the day, the forecast goes on from the latest count.
import calls
import locale
import time
import widgets/dialog
import ../../src/board { Board }
import ../../src/counts
import ../../src/day { Tally }
import ./layout { DialogButtons, Field }

pub view TallyBar(shown: Board) {
  var is_counting = false

  if shown.tally is none and not shown.may_tally { return }

  <div class="tally">
    <progress
      aria-label="Kits packed"
      max="{shown.details.kits}"
      value="{shown.tally?.packed else 0}"
    ></progress>
    <p>
      if shown.tally is some(tally) {
        <b>"{tally.packed.with_commas()} of {shown.details.kits.with_commas()}"</b>
        " packed by {locale.time(tally.at)}"
      } else {
        "Once packing starts, count the finished kits to keep the forecast true."
      }
    </p>
    if shown.may_tally {
      <button class="small" on.click={@is_counting = true}>"Count kits"</button>
    }
  </div>
  if @is_counting {
    <TallyForm shown={shown} on.close={@is_counting = false}/>
  }
}

view TallyForm(shown: Board, on.close) {
  var opened_at = minute_on_the_clock(shown.details.zone)
  live decision = calls.deciding_on(shown.tally)

  // If the day has no zone, the server allows any time that has come somewhere. This device is
  // probably in the hall, but may not be, so it only asks.
  fn save(tally: Tally) {
    date = shown.details.date
    if shown.details.zone is none and date.at(tally.at) > local_now(none) {
      is_sure = await dialog.confirm(
        "It isn't {locale.time(tally.at)} on {locale.date(date, :full)} yet.",
        detail: "That's by this device's clock. Everyone's forecast goes on from this count.",
        accept: "Save anyway",
        decline: "Correct it",
      )
      if not is_sure { return }
    }

    await Server.counts.record_tally(shown.id, @decision.seen, tally)
    await on.close()
  }

  <dialog.Dialog aria-label="Count kits" on.close={on.close()}>
    // allow(unchecked-edit): It only suggests the time, and `save` passes the count that was seen.
    <form on.submit={await save(form)}>
      <h2>"Count the finished kits"</h2>
      <Field
        label="Kits packed so far"
        name="packed"
        inputmode="numeric"
        required
        autocomplete="off"
      />
      <Field label="Counted at" name="at" type="time" value={@opened_at} required/>
      <DialogButtons on.cancel={on.close()}>
        if shown.tally is not none {
          <button
            type="button"
            class="ghost danger"
            on.click={
              await Server.counts.clear_tally(shown.id, @decision.seen)
              on.close()
            }
          >
            "Clear the count"
          </button>
        }
      </DialogButtons>
    </form>
  </dialog.Dialog>
}

fn minute_on_the_clock(zone: Text?) -> Text {
  local = time.time_of_day(local_now(zone))
  "{local.hour.zero_pad(2)}:{local.minute.zero_pad(2)}"
}

// What the zone's clock shows, or else this device's, as if it were in UTC.
fn local_now(zone: Text?) -> Moment {
  now = Clock.now()
  now + (locale.utc_offset(now, zone: zone else "") else 0s)
}
