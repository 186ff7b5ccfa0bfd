// Values that several files' tests use.
import time
import ./calendar { Day }

// A day in June 2027, whose 12th is a Saturday. It may run over into the months on either side.
pub fn june(day: Int) -> Day {
  time.Date.of(2027, 6, 1)?.plus_days(day - 1) else panic("that's a date")
}
