// These tests run the real main on a simulated machine.
import server/scenarios { CommandResult, run_command, start_command }

const small = `
  {
    "parties": [
      {"name": "solo", "people": 1, "bags": 0, "share": 1},
      {"name": "couple", "people": 2, "bags": 0, "share": 1}
    ],
    "boats": [{"name": "taxi", "seats": 2, "bags": 0}],
    "rules": [{"name": "next", "window": 2}],
    "allowed": {"passes": 1}
  }
  `

fn with_tool(scene: fn()) {
  scenarios.run(main, autostart: false, files: [("small.json", small)], scene)
}

test "a file and standard input give the same report" with scenarios {
  with_tool(() => {
    expected = CommandResult { stdout: "strict order\nnext\n" }
    expect run_command("small.json") == expected
    expect run_command("-", input: small) == expected
  })
}

test "a party that's too large is rejected, and nothing is reported" with scenarios {
  with_tool(() => {
    expect run_command("-", input: small.replace(`"people": 2`, `"people": 3`)) == CommandResult {
      exit_code: 1,
      stderr: "water-taxis: no boat can carry the party \"couple\", of 3 people with 0 bags\n",
    }
  })
}

test "a wrong description exits with 1, and a wrong command line with 2" with scenarios {
  with_tool(() => {
    expect run_command("-", input: small.replace(`"window": 2`, `"window": 0`)) == CommandResult {
      exit_code: 1,
      stderr: "water-taxis: \"rules[0].window\": must be 1 or more\n",
    }

    expect run_command("x")
      == CommandResult { exit_code: 2, stderr: "water-taxis: \"x\": no such file or folder\n" }
    expect run_command("").exit_code == 2
    expect run_command("--help").stdout.contains("usage")
  })
}

test "a reader that goes away ends the tool with 141" with scenarios {
  with_tool(() => {
    process = start_command("small.json")
    process.close_output()
    expect process.wait_for_exit(1m) == 141
  })
}
