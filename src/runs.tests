// Parses a scenario and simulates one of its blocks, for tests that look inside the result.
import addr
import ./scenario { NetworkId, Scenario }
import ./simulation { Simulation, Stop }
import ./worlds { Trial }

pub data Run { listed: Scenario, outcome: Simulation }

// The networks that a run logs or tracks.
pub type Selection = nobody | everyone | only(List<u32>)

pub fn of_text(
  text: Str,
  stop: Stop = :when_quiet,
  prefix: Str = worlds.usual_prefix,
  logged: Selection = :nobody,
  tracked: Selection = :nobody,
) -> Run {
  listed = scenario.parse(text)
  block = addr.parse_net(prefix) else panic("it's a block")
  outcome = simulation.run(listed, block, stop, ids(listed, logged), ids(listed, tracked))
  Run { listed, outcome }
}

pub fn of_trial(
  trial: Trial,
  stop: Stop = :when_quiet,
  logged: Selection = :nobody,
  tracked: Selection = :nobody,
) -> Run {
  of_text(trial.text(), stop, trial.block.prefix, logged, tracked)
}

pub fn id_of(listed: Scenario, number: u32) -> NetworkId {
  listed.find("{number}") else panic("it's listed")
}

fn ids(listed: Scenario, selection: Selection) -> List<NetworkId> {
  match selection {
    :nobody => []
    :everyone => List.filled_by(listed.networks.size, i => NetworkId(i))
    :only(numbers) => numbers.map(number => id_of(listed, number))
  }
}
