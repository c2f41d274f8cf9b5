// What has happened on a day, newest first.
import widgets/relative_time { RelativeTime }
import widgets/toasts
import ../../src/board { ShownEvent }

const shown_at_first = 6

pub view HistoryList(events: List<ShownEvent>) {
  var is_expanded = false
  var last_seen = events.first()?.id else ""
  live listed = if @is_expanded { events.size } else { min(events.size, shown_at_first) }

  // An offer's card just goes when it ends, so its captain is told why. Later ids sort higher.
  task announce {
    restart on events

    for event in reverse events {
      if event.is_news and event.id > @last_seen { toasts.show(event.text, duration: 10s) }
    }

    @last_seen = events.first()?.id else ""
  }

  <section>
    <h2>"What's happened"</h2>
    <ol class="events">
      for event in events[..@listed] {
        <li>
          <span>{event.text}</span> <RelativeTime at={event.at} is_past={true} class="muted"/>
        </li>
      }
    </ol>
    if @listed < events.size {
      <div><button class="small" on.click={@is_expanded = true}>"Show earlier"</button></div>
    }
  </section>
}
