// Simulated time, in whole milliseconds from the start of a run.
import time

// The end of the clock, some 35,000 years on, is about the most that a Duration can print.
pub const last_moment = 1 << 50

pub const expected: Str = "a time in whole milliseconds, such as 250ms, 90s or 1h30m"

pub type Millis = Int where 0 <= it <= last_moment
pub data OutOfTime {}

pub fn after(start: Millis, wait: Millis) -> Millis {
  Millis.of(start + wait) else fail OutOfTime {}
}

// Reads a time such as 250ms, 90s or 1h30m.
pub fn parse(word: Str) -> Millis? {
  duration = try time.parse_duration(word)

  // The library rounds down to a microsecond. If it did, the negative has rounded the other way.
  if time.parse_duration("-{word.trim_prefix("+")}") != -duration { return none }
  from_duration(duration)
}

pub fn from_duration(duration: Duration) -> Millis? {
  if duration.micros() % 1000 == 0 { Millis.of(duration.ms()) } else { none }
}

pub fn text(moment: Millis) -> Text { time.format_duration(Duration.from_ms(moment)) }

expect parse("1m30.02s") == 90_020 and parse("0s") == 0
expect parse(each("-1s", "1.5ms", "5", "36000y", "")) is none
expect text(90_020) == "1m30.02s"
expect after(last_moment, 1) fails OutOfTime {}
