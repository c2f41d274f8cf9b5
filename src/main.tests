// Scenes run the real main on a simulated network, disk and clock.
import server/private_rows { Private }
import server/rules
import server/saved_state
import server/scenarios
import server/store
import ./account { joined }  // so that stet eval has it
import ./day { Day }

// Starts the server and runs a scene.
pub fn play(scene: fn()) {
  scenarios.run(main, settings: scene_settings().map(it => it[..]), scene)
}

// Put any settings that the server needs here, as in "LIMIT=5".
fn scene_settings() -> List<Text> {
  [
    "ADMIN_EMAIL=admin@example.com",
    "ADMIN_PASSWORD=a-password",
    "SMTP={scenarios.mail_relay_address("smtp")}",
    "MAIL_FROM=app@example.com",
    "SITE_URL=https://app.example",
  ]
}

pub const old_day_id = "old"

// The server starts with this day already saved, but with no zone, as an earlier release left it.
pub fn play_with_old_day(take saved: Day, scene: fn()) {
  saved.details.zone = none
  scenarios.run(main, autostart: false, settings: scene_settings().map(it => it[..]), () => {
    scenarios.main_host().run_function(() => {
      earlier = saved_state.Database<EarlierRelease>.new()
      with saved_state.Store = earlier.open_in("data") {
        earlier.change(
          rules.no_caller(),
          (db, _) => db.days.put(old_day_id, Private(old_day_id, saved)),
        )
        earlier.close()
      }
    })

    scenarios.start([])
    scene()
  })
}

type EarlierRelease { days: store.Table<Text, Private<Day>> = store.Table() }

EarlierRelease is store.Tables

EarlierRelease is saved_state.Stored {
  fn rules(_before: EarlierRelease, _after: EarlierRelease, edit _tx: saved_state.Tx) {}
}
