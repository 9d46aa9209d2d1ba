// Says who lost traffic, for how long, and why.
import unicode
import ./clock { Millis }
import ./scenario { NetworkId, Scenario }
import ./simulation { Simulation }
import ./timeline { Cause, Outage }
import ./traffic { Tracker }

// A summary and the details, for the networks that the run tracked and in their order.
pub fn text(scenario: Scenario, simulation: Simulation) -> Text {
  tracker = simulation.tracker else panic("the run tracked some network")
  overview = summary(scenario, tracker, simulation.now)
  rows = details(scenario, tracker, simulation.now)
  if rows.is_empty() { overview } else { "{overview}\n{rows}" }
}

fn summary(scenario: Scenario, tracker: Tracker, now: Millis) -> Text {
  ever_out = tracker.timelines.count((_, history) => not history.outages.is_empty())
  rows = Cause.all.filter_map(cause => summary_row(scenario, tracker, cause, now))
  heading = "networks that lost traffic: {ever_out} of {tracker.timelines.size}"
  "{heading}\n{unicode.format_table(rows, [])}"
}

type Loss { network: NetworkId, time: Millis }

// Returns none if no outage had this cause.
fn summary_row(scenario: Scenario, tracker: Tracker, cause: Cause, now: Millis) -> List<Text>? {
  losses = tracker.timelines.filter_map((network, history) => Loss {
    network,
    time: try history.time_out(cause, now),
  })

  worst = try losses.min_by(loss => (-loss.time, loss.network))
  [
    "  {cause.words}",
    "{losses.size}",
    "worst: {worst.network.name}, {clock.text(worst.time)} in all",
  ]
}

fn details(scenario: Scenario, tracker: Tracker, now: Millis) -> Text {
  var rows = List<List<Text>>()
  for network, history in tracker.timelines {
    if not history.has_arrived {
      cause = tracker.cause(network) else panic("its traffic doesn't arrive")
      rows.push([network.name, cause.words, "-", "never arrived"])
    }

    for outage in history.outages {
      rows.push([network.name, outage.cause.words, clock.text(outage.length(now)), span(outage)])
    }
  }

  unicode.format_table(rows, [])
}

fn span(outage: Outage) -> Text {
  end = outage.to else return "since {clock.text(outage.from)}"
  "from {clock.text(outage.from)} to {clock.text(end)}"
}
