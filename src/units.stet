// The numbers and words that clients send. Each one's range is part of its type, so it's checked
// once, where it's read from a request or from the disk.

pub const max_work = 1_000_000_000
pub const max_data_size = 16_384

// Work is counted in units of the owner's choosing, such as frames or rows.
pub type Work = Int where 1 <= it <= max_work
pub type Progress = Int where 0 <= it <= max_work

pub type Speed = Int where 1 <= it <= max_work   // In units of work an hour.
pub type Price = Int where 0 <= it <= 1_000_000  // In cents an hour.
pub type Cents = Int where 0 <= it <= 1_000_000_000_000_000

// Seconds since 1970, up to the end of the year 9999.
pub type Time = Int where 0 <= it <= 253_402_300_799

pub type Name = Text where is_word(it) and it.size <= 64

// A job's instructions or a checkpoint's contents, which the server stores and never interprets.
pub type Data = Text where is_word(it) and it.size <= max_data_size

fn is_word(text: Str) -> Bool { text.size > 0 and text.bytes.all(c => c is '!'..='~') }

pub fn time_of(moment: Moment) -> Time {
  Time.of(moment.seconds()) else panic("the clock is between the years 1970 and 9999")
}
