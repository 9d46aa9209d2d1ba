test "a time is read exactly if it's whole milliseconds, however it's spelled" (whole: u32) {
  nanos = each(0, 1, 500, 999, 1000, 1001, 500_000, 999_999)
  seconds = "{whole / 1000}.{(whole % 1000).zero_pad(3)}{nanos.zero_pad(6)}"
  word = each(
    "{Int(whole) * 1_000_000 + nanos}ns",
    "{whole}ms{nanos}ns",
    "{whole}.{nanos.zero_pad(6)}ms",
    "{seconds}s",
    "+{seconds}s",
    "PT{seconds}S",
  )
  if nanos == 0 { expect parse(word) == Int(whole) } else { expect parse(word) is none }
}
