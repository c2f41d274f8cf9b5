// Seconds of work per volunteer. It's kept as a fraction, so that no rounding decides which of two
// tables is the slower.
pub data Pace { seconds: Int, volunteers: Int } where seconds >= 0 and volunteers >= 1

pub const no_work = Pace { seconds: 0, volunteers: 1 }

pub fn Pace.is_slower_than(self, other: Pace) -> Bool {
  i128(@seconds) * other.volunteers > i128(other.seconds) * @volunteers
}

// This is only for showing.
pub fn Pace.per_kit(self) -> F64 { F64(@seconds) / F64(@volunteers) }

expect Pace { seconds: 10, volunteers: 3 }.is_slower_than(Pace { seconds: 333, volunteers: 100 })
expect not Pace { seconds: 10, volunteers: 3 }.is_slower_than(Pace { seconds: 20, volunteers: 6 })
