// The values that people type. A form shows the message that follows each `where`.

pub type Name = Text
  where not it.is_blank() and not it.has('\n') and it.char_count() <= 80,
    "Enter a name of up to 80 characters."

pub type Place = Text where it.char_count() <= 120, "Keep the place to 120 characters."
pub type Seconds = Int where 1 <= it <= 3_600, "Enter whole seconds, from 1 to 3,600."
pub type Headcount = Int where 0 <= it <= 500, "Enter a headcount from 0 to 500."
pub type Kits = Int where 1 <= it <= 1_000_000, "Enter a number of kits from 1 to 1,000,000."

pub const max_headcount: Headcount = 500

// These keep the search for the best split quick.
pub const max_steps = 100
pub const max_tables = 30
