// Helpers for comparing a report with the lines that a model expects.
import time { format_duration }

// How reports print a path and a time.
pub fn path_words(path: [u32]) -> Text { path.map(hop => "{hop}").join(" > ") }
pub fn time_words(millis: Int) -> Text { format_duration(Duration.from_ms(millis)) }

// A report's lines, with each run of spaces as one.
pub fn squeezed_lines(report: Str) -> List<Text> {
  report.lines().map(line => line.words().list().join(" "))
}
