// What an instrument measures. Both parts are whole numbers, so that errors are exact.

// Milliseconds since 1970 in UTC, in the years 1 to 9999.
pub const first_time = -62_135_596_800_000
pub const last_time = 253_402_300_799_999
pub type Time = Int where first_time <= it <= last_time

// Millionths of the series' unit. Every JSON reader keeps a number of this size exactly.
pub type Value = Int where -1_000_000_000_000_000 <= it <= 1_000_000_000_000_000

pub data Reading { at: Time, value: Value }
