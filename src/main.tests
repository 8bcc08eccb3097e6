// The command line, its files and its exit codes. These tests run the real main on a simulated
// machine, and so do those in command/, where there's a file for each subject.
import server/scenarios { CommandResult, run_command, start_command }

with scenarios

const small: [u8] = embed "../examples/small.json"

// figures.tests works these numbers out by hand.
const small_report = """
  Per boat
  Rule          Empty seats  Exactly    Gain  Seats filled  Leave full  Spare bags
  strict order       0.2000      1/5  0.0000        90.00%      80.00%      0.0000
  next               0.0909     1/11  0.1091        95.45%      90.91%      0.0000

  Chance of being passed over (and the most times it can happen to one party)
  Rule           solo      couple
  strict order  never       never
  next          never  14.29% (1)

  Decimals are rounded from exact fractions, which --exact prints.

  Recommended: next. It fills 0.1091 more seats per boat than strict order.

  """

pub fn with_tool(scene: fn()) {
  scenarios.run(main, autostart: false, files: [("small.json", small)], scene)
}

test "a file and standard input give the same report" {
  with_tool(() => {
    expected = CommandResult { stdout: small_report }
    expect run_command("small.json") == expected
    expect run_command("-", input: small) == expected
  })
}

test "a file that can't be read, or a wrong command line, exits with 2" {
  with_tool(() => {
    expect run_command("x")
      == CommandResult { exit_code: 2, stderr: "water-taxis: \"x\": no such file or folder\n" }
    expect run_command("").exit_code == 2
    expect run_command("--help").stdout.contains("usage")
  })
}

test "a reader that goes away ends the tool with 141" {
  with_tool(() => {
    process = start_command("small.json")
    process.close_output()
    expect process.wait_for_exit(1m) == 141
  })
}
