// The three ways in which the forecast tells the time. Each is a type of its own, so that one can't
// be taken for another. A length of time is a plain Int, of seconds unless its name says otherwise.

// These count from 1970, so a change of the clocks makes no difference to them.
pub type EpochSecond = distinct Int
pub type EpochMinute = distinct Int

// What a day's clock shows, in minutes from the midnight that begins the day. It's only for
// showing, and may fall on a later date.
pub type ClockMinute = distinct Int

pub fn EpochSecond.at(moment: Moment) -> EpochSecond { EpochSecond(moment.seconds()) }
pub fn EpochSecond.plus(self, seconds: Int) -> EpochSecond { self + EpochSecond(seconds) }
pub fn EpochSecond.rounded_down(self) -> EpochMinute { EpochMinute(Int(self).floor_div(60)) }
pub fn EpochSecond.rounded_up(self) -> EpochMinute { EpochMinute(Int(self).ceil_div(60)) }

pub fn EpochMinute.begins(self) -> EpochSecond { EpochSecond(Int(self) * 60) }

expect EpochSecond(61).rounded_down() == 1 and EpochSecond(61).rounded_up() == 2
expect EpochSecond(120).rounded_up().begins() == 120
