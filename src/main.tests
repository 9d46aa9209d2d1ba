// Tests of the command as a whole: its options, what it refuses, and what all reports have in
// common. Each report's own tests are in show.tests, explain.tests, journal.tests (for `log`) and
// outages.tests, and those of the two notes are in starting_up.tests and wider_blocks.tests.
import random
import server/scenarios { CommandResult, run_command, start_command }
import ./nesting
import ./samples { flapping_example, policy_example, repeated_steps, two_uplinks }
import ./wording
import ./worlds

// Runs the real main on a simulated machine. This and the next three serve those files too.
pub fn with_tool(scene: fn()) {
  files = [("policy.txt", policy_example), ("flapping.txt", flapping_example)]
  scenarios.run(main, autostart: false, files: files, scene)
}

pub fn printed(lines: Str) -> CommandResult { CommandResult { stdout: "{lines}\n" } }

pub fn refused(message: Str) -> CommandResult {
  CommandResult { exit_code: 2, stderr: "routes: {message}\n" }
}

// Each block's heading, with the lines between it and the next blank one.
pub fn headings_of(command: Str, input: Str) -> List<List<Text>> {
  outcome = run_command(command, input: input)
  expect outcome.exit_code == 0 and outcome.stderr == ""
  paragraphs = wording.squeezed_lines(outcome.stdout).split_where(line => line.is_empty())
  paragraphs.filter_map(lines => if (try lines.first()).has('/') { copy lines } else { none })
}

test "a report can be narrowed to a network and a block" with scenarios {
  with_tool(() => {
    expect run_command("show - -n 600 -b 2001:db8::/32", input: policy_example)
      == printed("2001:db8::/32 at 20ms\n\nfarm  via provider  farm > elm > grove")
  })
}

test "a block's report is the same as if it were the only block, but for a wider block's note" (
  seed: u64,
) with scenarios {
  var rng = random.new(seed)
  trial = worlds.random_trial(edit rng)
  command = ["show", "explain", "log", "outages"][rng.below(4)]
  with_tool(() => {
    var reports = List<Text>()
    for block in trial.world.blocks {
      world = worlds.World { ..trial.world, blocks: [block] }
      alone = run_command("{command} -", input: world.text() + trial.script.text())
      var report = alone.stdout
      if command == "outages" {
        for note in nesting.notes(block.prefix, trial.world.prefixes()) {
          report.insert(report.find_bytes("\n\n") else panic("it has a heading"), "\n{note}")
        }
      }

      expect run_command("{command} - -b {block.prefix}", input: trial.text())
        == CommandResult { ..alone, stdout: report }
      reports.push(report)
    }

    expect run_command("{command} -", input: trial.text())
      == CommandResult { stdout: reports.join("\n") }
  })
}

test "wrong input is refused with 2" with scenarios {
  with_tool(() => {
    expect run_command("show x") == refused("\"x\": no such file or folder")
    expect run_command("show -", input: [0xff]) == refused("the scenario isn't UTF-8")
    expect run_command("show -") == refused("the scenario has no block to route")
    expect run_command("show -", input: "\nnetwork")
      == refused("line 2: expected `network NUMBER [NAME]`")
    expect run_command("show policy.txt -n oak") == refused("the scenario has no network oak")
    expect run_command("show policy.txt -b 10.0.0.0/8")
      == refused("the scenario has no block 10.0.0.0/8")
  })
}

test "a wrong offer is refused, naming the network or block at fault" with scenarios {
  with_tool(() => {
    expect run_command("show -", input: "{two_uplinks}offer 192.0.2.0/24 from farm to elm oak\n")
      == refused("line 11: no relationship between farm and oak is listed above this line")
    expect run_command("show -", input: "{two_uplinks}offer 203.0.113.0/24 from farm to elm\n")
      == refused("line 11: no block 203.0.113.0/24 is listed above this line")
  })
}

test "a mute threshold below the usual reuse threshold is refused" with scenarios {
  with_tool(() => {
    expect run_command("show -", input: "network 1\nblock 192.0.2.0/24 at 1\nmuting mute 500\n")
      == refused("line 3: expected 0 < reuse (750) <= mute (500) < ceiling (12000)")
  })
}

test "an option that's given twice is refused, in either spelling" with scenarios {
  options = each(
    "-n 20 -n 30",
    "-n 20 --network 30",
    "--network=20 -n20",
    "-b 192.0.2.0/24 --block 192.0.2.0/24",
    "--at 1s -n 20 --at 2s",
    "--settled --settled",
  )
  command = each("show", "explain", "log", "outages")
  with_tool(() => {
    outcome = run_command("{command} - {options}", input: repeated_steps)
    expect outcome.exit_code == 2 and outcome.stdout == ""
    expect outcome.stderr.contains("was given twice")
  })
}

test "a file that's named like an option isn't a repeat of it" with scenarios {
  with_tool(() => {
    scenarios.write_file("--settled", repeated_steps)
    expect run_command("show --settled -- --settled").exit_code == 0
  })
}

test "a run that would pass the end of the clock is refused" with scenarios {
  input = concat([flapping_example, "at 0s delay farm elm 30000y\n"])
  with_tool(() => {
    expect run_command("show -", input: input)
      == refused("192.0.2.0/24 needs more time than the clock's 35,000 years")
  })
}

test "a reader that goes away ends the tool with 141" with scenarios {
  with_tool(() => {
    process = start_command("show policy.txt")
    process.close_output()
    expect process.wait_for_exit(1m) == 141
  })
}

// Changes one byte of a valid scenario, or cuts it there.
test "a damaged scenario is run or refused, and never crashes or hangs" (
  position: u16,
  new_byte: u8?,
) with scenarios {
  var input = concat([
    "muting mute 900 reuse 50 half-life 1m\n",
    flapping_example,
    "offer 192.0.2.0/24 from delta to elm\n",
  ])
  index = Int(position) % input.size
  if new_byte is some(byte) { input[index] = byte } else { input.truncate(index) }
  with_tool(() => {
    outcome = run_command("explain - --settled", input: input)
    if outcome.exit_code == 0 {
      expect outcome.stderr == "" and outcome.stdout.contains("owns the block")
    } else {
      expect outcome.exit_code == 2 and outcome.stdout == ""
      expect outcome.stderr.starts_with("routes: ") and outcome.stderr.lines().size == 1
    }
  })
}
