// What happened during a simulation, and the words for it.
import unicode
import ./clock { Millis }
import ./muting { Penalty }
import ./report { path_text }
import ./route { Number, Route }
import ./router { Heard }
import ./scenario { NetworkId, Scenario, Step }

// Each `Number` is the neighbor that the news is about.
pub type News =
  | heard(Number, Heard)
  | penalized(Number, Penalty)  // the new total
  | muted(Number)
  | unmuted(Number)
  | chose(Route?)

pub type Happening =
  | step(Step, has_flipped: Bool)  // whether it took its session down or up
  | news(NetworkId, News)

pub data Entry { time: Millis, happening: Happening }

// A row for each entry.
pub fn text(scenario: Scenario, entries: [Entry]) -> Text {
  var rows = List<List<Text>>()
  for entry in entries {
    time = clock.text(entry.time)
    match entry.happening {
      :step(step, has_flipped) => rows.push([time, "*", step_text(scenario, step, has_flipped)])
      :news(network, news) => rows.push([time, network.name, news_text(scenario, news)])
    }
  }

  unicode.format_table(rows, [:right])
}

fn step_text(scenario: Scenario, step: Step, has_flipped: Bool) -> Text {
  ends = "{step.session.first.name} and {step.session.second.name}"
  match step.change {
    :drop if has_flipped => "the session between {ends} drops"
    :drop => "the session between {ends} is already down"
    :restore if has_flipped => "the session between {ends} is restored"
    :restore => "the session between {ends} is already up"
    :delay(delay) => "messages between {ends} now take {clock.text(delay)}"
  }
}

fn news_text(scenario: Scenario, news: News) -> Text {
  match news {
    :heard(_, :accepted(route)) => "is offered {path_text(scenario, route)}"
    :heard(_, :rejected(route)) => "rejects {path_text(scenario, route)} as a loop"
    :heard(from, :nothing) => "hears {scenario.name_of(from)} withdraw its route"
    :penalized(from, penalty) =>
      "puts {scenario.name_of(from)}'s penalty at {penalty / muting.point}"
    :muted(from) => "mutes {scenario.name_of(from)}'s route"
    :unmuted(from) => "unmutes {scenario.name_of(from)}'s route"
    :chose(none) => "now has no route"
    :chose(some(route)) if route.hops.size == 1 => "announces its block"
    :chose(some(route)) => "now uses {path_text(scenario, route)}"
  }
}
