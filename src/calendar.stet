// A night is named by the date on which it begins. The calculations use that date's day number.
import time

pub type Day = time.Date where 2000 <= it.year <= 2999, "must be in the years 2000 to 2999"

// The most nights that a stay or a group's visit may have.
pub const longest_stay = 90
