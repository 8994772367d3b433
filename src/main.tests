// These tests run the real main on a simulated machine.
import server/scenarios { CommandResult, read_file, run_command }
import ./samples { ride_json }

const short_ride = `
  {
    "gaits": [{ "name": "amble", "from_speed": 0, "footfalls": [
      { "hoof": "left_hind", "lands": 0, "down": 0.6 },
      { "hoof": "left_fore", "lands": 0.2, "down": 0.6 },
      { "hoof": "right_hind", "lands": 0.5, "down": 0.6 },
      { "hoof": "right_fore", "lands": 0.7, "down": 0.6 } ] }],
    "speeds": [{ "time": 0, "speed": 1 }, { "time": 1, "speed": 2 }]
  }
  `

fn with_tool(steps: fn()) {
  scenarios.run(main, autostart: false, files: [("ride.json", short_ride)], steps)
}

test "the same SVG is printed or saved, from a file or standard input" with scenarios {
  with_tool(() => {
    printed = run_command("ride.json")
    expect printed.exit_code == 0 and printed.stderr == ""
    expect printed.stdout.starts_with("<svg ") and printed.stdout.ends_with("</svg>\n")
    expect run_command("-", input: short_ride) == printed
    expect run_command("ride.json -o ride.svg") == CommandResult {}
    expect read_file("ride.svg") == printed.stdout
  })
}

test "a bad scene exits with 1, and writes nothing" with scenarios {
  with_tool(() => {
    expect run_command("- -o ride.svg", input: ride_json.replace("3.6", "-3.6")) == CommandResult {
      exit_code: 1,
      stderr: "horse: \"speeds[4].speed\": must be 0 to 100 m/s\n",
    }

    expect run_command("-", input: "").exit_code == 1
    expect read_file("ride.svg") is none
  })
}

test "files that can't be used are reported, and the scene is never overwritten" with scenarios {
  with_tool(() => {
    expect run_command("x")
      == CommandResult { exit_code: 2, stderr: "horse: \"x\": no such file or folder\n" }
    expect run_command("ride.json -o x/ride.svg").exit_code == 3
    expect run_command("ride.json -o {"x".repeat(300)}").exit_code == 3
    expect run_command("ride.json -o ./ride.json").exit_code == 2
    expect read_file("ride.json") == short_ride
  })
}

test "a scene that comes on standard input isn't overwritten either" with scenarios {
  with_tool(() => {
    expect run_command("- -o ride.json", input: short_ride) == CommandResult {
      exit_code: 2,
      stderr: "horse: --out would overwrite the scene (see --help)\n",
    }

    expect read_file("ride.json") == short_ride
  })
}
