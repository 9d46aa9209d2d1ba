// Simulated time, in whole milliseconds from the start of a run.
import time

// The end of the clock, some 35,000 years on, is about the most that a Duration can print.
pub const last_moment = 1 << 50

pub type Millis = Int where 0 <= it <= last_moment
pub data OutOfTime {}

pub fn after(start: Millis, wait: Millis) -> Millis {
  Millis.of(start + wait) else fail OutOfTime {}
}

pub fn text(moment: Millis) -> Text { time.format_duration(Duration.from_ms(moment)) }

expect text(90_020) == "1m30.02s"
expect after(last_moment, 1) fails OutOfTime {}
