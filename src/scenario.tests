const two_networks: Str = "network 1 ash\nnetwork 2\n"

// Returns the complaint about the last of these lines, which follow `two_networks`.
fn complaint(lines: Str) -> Text {
  text = "{two_networks}{lines}"
  _ = parse(text) catch e {
    expect e.number == text.lines().size
    return e.message
  }

  "none"
}

test "networks are named or numbered, and comments and blank lines are skipped" {
  scenario = parse("\u{feff}{two_networks}\r\n# a comment\n\tcustomer  1 of 2 # another\r\n")
  expect scenario.networks == [Network { number: 1, name: "ash" }, Network { number: 2, name: "2" }]
  expect scenario.find("ash") == NetworkId(0) and scenario.find("1") == NetworkId(0)
  expect scenario.find("elm") is none and scenario.find("3") is none
  expect scenario.sessions
    == [Session { first: NetworkId(0), second: NetworkId(1), role: :customer }]
}

test "a block may have several owners, however it's spelled" {
  scenario = parse("{two_networks}block 2001:db8::/32 at ash\nblock 2001:DB8:0::/32 at 2")
  expect scenario.owners.values().map(owners => owners.size) == [2]
}

test "a wrong network is refused" {
  expect complaint("network 4294967295") == "none"
  expect complaint("network 4294967296") == "`4294967296` isn't a number from 0 to 4294967295"
  expect complaint("network -1") == "`-1` isn't a number from 0 to 4294967295"
  expect complaint("network 02 elm") == "there's already a network 2"
  expect complaint("network 3 ash") == "there's already a network ash"
  expect complaint(each("network 3 4", "network 3 a\u{1b}b"))
    == "a name has to be printable, and can't be just digits"
}

test "a wrong block or relationship is refused" {
  expect complaint("block 10.0.0.1/8 at ash")
    == "`10.0.0.1/8` isn't a block's first address and length, such as 192.0.2.0/24"
  expect complaint("block 10.0.0.0/8 at elm") == "no network elm is listed above this line"
  expect complaint("block 10.0.0.0/8 at ash\nblock 10.0.0.0/8 at 1") == "1 already has 10.0.0.0/8"
  expect complaint("peer ash with 1") == "ash can't be its own peer"
  expect complaint("peer ash with 2\ncustomer 2 of ash") == "2 and ash already have a relationship"
}

test "a line of the wrong shape is shown the right one" {
  expect complaint("customer ash 2") == "expected `customer NETWORK of NETWORK`"
  expect complaint("provider ash of 2").starts_with("expected a line that begins with network")
}

// After `two_networks`, this gives ash two blocks, and every network but yew for a neighbor.
const neighborhood: Str = """
  network 3 elm
  network 4 oak
  network 5 yew
  block 2001:db8::/32 at ash
  block 10.0.0.0/8 at ash
  peer ash with 2
  customer ash of elm
  customer oak of ash

  """

test "offer lines add up to one list for a network and a block, however they're spelled" {
  offers = each(
    "offer 2001:db8::/32 from ash to 2 elm",
    "offer 2001:db8::/32 from ash to 3\noffer 2001:DB8:0::/32 from 1 to 2",
  )
  scenario = parse("{two_networks}{neighborhood}{offers}")
  (ash, elm, oak) = (NetworkId(0), NetworkId(2), NetworkId(3))
  lists = scenario.offer_lists(parse_block("2001:db8::/32"))
  expect not lists.leaves_off(ash, NetworkId(1)) and not lists.leaves_off(ash, elm)
  expect lists.leaves_off(ash, oak) and not lists.leaves_off(oak, ash)
  expect not scenario.offer_lists(parse_block("10.0.0.0/8")).leaves_off(ash, oak)
}

test "an offer needs its block, networks and relationships to be listed above it" {
  expect complaint("{neighborhood}offer 10.0.0.1/8 from ash to elm")
    == "`10.0.0.1/8` isn't a block's first address and length, such as 192.0.2.0/24"
  expect complaint("{neighborhood}offer 10.0.0.0/9 from ash to elm")
    == "no block 10.0.0.0/9 is listed above this line"
  expect complaint("{neighborhood}offer 10.0.0.0/8 from {each("fir to ash", "ash to elm fir")}")
    == "no network fir is listed above this line"

  stranger = each("yew", "ash")
  expect complaint("{neighborhood}offer 10.0.0.0/8 from ash to elm {stranger}")
    == "no relationship between ash and {stranger} is listed above this line"
}

test "a neighbor may be on several lists, but not on the same one twice" {
  first = "{neighborhood}offer 10.0.0.0/8 from ash to elm"
  expect complaint("{first} oak 3") == "3 is already on ash's list for 10.0.0.0/8"
  expect complaint("{first}\noffer 10.0.0.0/8 from 1 to oak elm")
    == "elm is already on 1's list for 10.0.0.0/8"
  expect complaint("{first}\noffer 2001:db8::/32 from ash to elm") == "none"
  expect complaint("{first}\npeer oak with elm\noffer 10.0.0.0/8 from oak to elm") == "none"
}

test "an offer with no neighbor is refused" {
  expect complaint("{neighborhood}offer 10.0.0.0/8 from {each("ash to", "ash to # elm", "ash")}")
    == "expected `offer PREFIX from NETWORK to NEIGHBOR ...`"
}

test "a step names a session by its ends, in either order" {
  scenario = parse("{two_networks}peer ash with 2\nat 1m drop 2 ash\nat 0s delay ash 2 1.5s")
  expect scenario.script == [
    Step { time: 60_000, session: SessionId(0), change: :drop },
    Step { time: 0, session: SessionId(0), change: :delay(1500) },
  ]

  expect complaint("at 1s drop ash 2")
    == "no relationship between ash and 2 is listed above this line"
  expect complaint("peer ash with 2\nat 5 restore ash 2")
    == "`5` isn't a time in whole milliseconds, such as 250ms, 90s or 1h30m"
}

test "a time with a part of a microsecond is refused, like any other part of a millisecond" {
  word = each("999us", "500ns", "1.0005ms", "1.0000001s")
  expect complaint("peer ash with 2\nat 0s delay ash 2 {word}")
    == "`{word}` isn't a time in whole milliseconds, such as 250ms, 90s or 1h30m"
}

test "a muting line sets what it names, and leaves the rest" {
  expect parse("muting half-life 1s change 7").settings()
    == muting.Settings { half_life: 1000, change_cost: 7 }
  expect parse("muting withdrawal 1 reuse 2 mute 3 ceiling 4").settings()
    == muting.Settings { withdrawal_cost: 1, reuse_below: 2, mute_above: 3, ceiling: 4 }
}

test "settings under which a mute could never begin or end are refused" {
  expect complaint("muting reuse 0") == "expected 0 < reuse (0) <= mute (2000) < ceiling (12000)"
  expect complaint(each("muting reuse 2001", "muting mute 12000")).starts_with("expected 0 < reuse")
  expect complaint("muting half-life 0s") == "the half-life can't be 0"
}

test "a muting line that's unclear is refused" {
  expect complaint("muting off\nmuting off") == "there's already a muting line"
  expect complaint("muting mute 900 mute 901") == "`mute` is given twice"
  expect complaint("muting reuse") == "`reuse` needs a value"
  expect complaint("muting speed 3").starts_with("`speed` isn't withdrawal")
}
