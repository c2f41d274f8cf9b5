// One packing day, as it's saved.
import time
import ../share/values { Kits, Name, Place }
import ./line { Table }

pub data Details {
  title: Name,
  place: Place,
  date: time.Date,
  kits: Kits,
  starts: time.TimeOfDay,
  ends: time.TimeOfDay,
}

// Tables and steps take their ids from `next_id`, so that no id is ever used twice.
pub data Day { details: Details, tables: List<Table> = [], next_id: Int = 1 }

pub fn Day.has_captain(self, user_id: Str) -> Bool {
  @tables.any(table => table.is_captained_by(user_id))
}

// The server doesn't know the hall's time zone, so it waits until the date has ended everywhere.
pub fn is_over(date: time.Date, now: Moment) -> Bool { now >= date.start_of_day() + 36h }
