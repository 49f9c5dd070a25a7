// Times on the park's own clock, to the minute.
import time

pub type ClockTime = time.TimeOfDay
  where it.second == 0 and it.ms == 0, "Enter a time in whole minutes."

// Minutes since midnight.
pub type Minute = Int where 0 <= it < 24 * 60

pub fn minute_of(clock_time: time.TimeOfDay) -> Minute {
  Int(clock_time.hour) * 60 + clock_time.minute
}

pub fn time_at(minute: Minute) -> ClockTime {
  claim minute_of(result) == minute

  time.TimeOfDay { hour: minute / 60, minute: minute % 60, second: 0, ms: 0 }
}

pub fn label(minute: Minute) -> Text { "{(minute / 60).zero_pad(2)}:{(minute % 60).zero_pad(2)}" }

pub fn time_label(clock_time: time.TimeOfDay) -> Text { label(minute_of(clock_time)) }

pub fn span_label(first: Minute, last: Minute) -> Text {
  if first == last { label(first) } else { "{label(first)}–{label(last)}" }
}

expect span_label(0, 23 * 60 + 59) == "00:00–23:59"
expect span_label(425, 425) == "07:05"
