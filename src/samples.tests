// Values that several modules' tests share.
import time
import ./vineyard { Celsius, Night }

pub fn april(day: Int, lows: [Celsius]) -> Night {
  date = time.Date.of(2026, 4, day) else panic("April has that day")
  Night { date, lows: copy lows }
}
