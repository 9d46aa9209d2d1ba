// routes COMMAND FILE
//
// Reads a scenario, simulates each of its address blocks, and reports on the routes.
import addr
import cli
import io
import system
import ./clock
import ./explain
import ./journal
import ./outages
import ./report
import ./scenario { NetworkId, Scenario }
import ./simulation { Simulation, Stop }

// Simulates path-vector routers under business policy. FILE is a scenario, or - for standard input.
type Command =
  | show(file: cli.FileOrDash, Options)     // list the route that each network uses
  | explain(file: cli.FileOrDash, Options)  // say why each route won, and why each rival lost
  | log(file: cli.FileOrDash, Options)      // list every message, penalty, mute and change of route
  | outages(file: cli.FileOrDash, Options)  // say who lost traffic, for how long, and why

data Options {
  network: Text?,    // report only on this network
  block: addr.Net?,  // report only on this address block
  at: Duration?,     // stop at this time, such as 90s
  settled: Bool,     // go on until every mute has ended
} where not (settled and at is not none), "give --at or --settled, but not both"

Command is cli.Cli

Options is cli.Cli {
  network as "-n --network NAME", block as "-b --block PREFIX", at as "--at TIME"
}

// A scenario, and what the options select from it.
type Request { listed: Scenario, networks: List<NetworkId>, blocks: List<addr.Net>, stop: Stop }

type Failure = bad_input(Text) | lost_output(Text)

fn read_command() -> Command {
  command = cli.read<Command>("routes", reject_repeats: true)

  // That lets a flag be repeated. A List<Bool> would count its uses, but --help would invite them.
  args = Env.args()
  end_of_options = args.find_where(arg => arg == "--") else args.size
  if args[..end_of_options].count(arg => arg == "--settled") > 1 {
    fail cli.invalid("routes", "--settled was given twice")
  }

  command
}

fn read_scenario(file: cli.FileOrDash) -> Scenario {
  bytes = io.reader_or_stdin(file.path()).read_all() catch e { fail Failure.bad_input("{e}") }
  text = bytes.utf8() else fail Failure.bad_input("the scenario isn't UTF-8")
  scenario.parse(text) catch e { fail Failure.bad_input("line {e.number}: {e.message}") }
}

fn selected_networks(listed: Scenario, options: Options) -> List<NetworkId> {
  name = options.network else return List.filled_by(listed.networks.size, i => NetworkId(i))
  [listed.find(name) else fail Failure.bad_input("the scenario has no network {name}")]
}

fn selected_blocks(listed: Scenario, options: Options) -> List<addr.Net> {
  if listed.owners.is_empty() { fail Failure.bad_input("the scenario has no block to route") }
  block = options.block else return listed.owners.keys()
  if not listed.owners.has(block) { fail Failure.bad_input("the scenario has no block {block}") }
  [block]
}

fn selected_stop(options: Options) -> Stop {
  if options.settled { return :when_settled }
  moment = options.at else return :when_quiet
  :at(clock.from_duration(moment) else fail Failure.bad_input("--at needs {clock.expected}"))
}

fn read_request(file: cli.FileOrDash, options: Options) -> Request {
  stop = selected_stop(options)
  listed = read_scenario(file)
  networks = selected_networks(listed, options)
  blocks = selected_blocks(listed, options)
  Request { listed, networks, blocks, stop }
}

fn run(command: Command) {
  match command {
    :show(file, options) => print_routes(read_request(file, options))
    :explain(file, options) => print_explanations(read_request(file, options))
    :log(file, options) => print_log(read_request(file, options))
    :outages(file, options) => print_outages(read_request(file, options))
  }
}

fn print_routes(request: Request) {
  report_each_block(request, outcome => {
    print("\n{report.route_table(request.listed, outcome, request.networks)}")
  })
}

fn print_explanations(request: Request) {
  report_each_block(request, outcome => {
    for network in request.networks {
      print("\n{explain.network_text(request.listed, outcome, network)}")
    }
  })
}

fn print_log(request: Request) {
  report_each_block(request, logged: request.networks, outcome => {
    print("\n{journal.text(request.listed, outcome.recorder.entries)}")
  })
}

fn print_outages(request: Request) {
  covering = request.listed.covering_blocks()
  report_each_block(request, tracked: request.networks, covering: covering, outcome => {
    print("\n{outages.text(request.listed, outcome)}")
  })
}

// Simulates each block in turn, and prints its heading and then the body of its report. A block
// that's in `covering` gets a note on the wider one.
fn report_each_block(
  request: Request,
  logged: [NetworkId] = [],
  tracked: [NetworkId] = [],
  covering: Map<addr.Net, addr.Net> = Map(),
  print_body: fn(Simulation) fails Failure,
) {
  for index, block in request.blocks {
    outcome = simulation.run(request.listed, block, request.stop, logged, tracked) catch _ {
      fail Failure.bad_input("{block} needs more time than the clock's 35,000 years")
    }

    if index > 0 { print("\n") }
    print(report.heading(block, outcome, covering.get(block)))
    print_body(outcome)
  }
}

fn print(text: Str) {
  io.with_stdout(add => add(text)) catch e { fail Failure.lost_output("output was lost: {e}") }
}

fn main() -> u8 {
  command = read_command() catch e { return cli.report(e) }
  run(command) catch failure {
    return match failure {
      :bad_input(message) => io.report(2, "routes: {system.unquoted_line(message)}")
      :lost_output(message) => io.report(3, "routes: {system.unquoted_line(message)}")
    }
  }

  0
}
