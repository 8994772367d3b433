// These tests run the real main on a simulated machine.
import json
import server/scenarios { CommandResult, read_file, run_command }
import ./samples { ride_json }

const short_ride = `
  {
    "gaits": [{ "name": "amble", "from_speed": 0, "footfalls": [
      { "hoof": "left_hind", "lands": 0, "down": 0.6 },
      { "hoof": "left_fore", "lands": 0.2, "down": 0.6 },
      { "hoof": "right_hind", "lands": 0.5, "down": 0.6 },
      { "hoof": "right_fore", "lands": 0.7, "down": 0.6 } ] }],
    "speeds": [{ "time": 0, "speed": 1 }, { "time": 1, "speed": 2 }]
  }
  `

fn with_tool(steps: fn()) {
  scenarios.run(main, autostart: false, files: [("ride.json", short_ride)], steps)
}

test "the same SVG is printed or saved, from a file or standard input" with scenarios {
  with_tool(() => {
    printed = run_command("ride.json")
    expect printed.exit_code == 0 and printed.stderr == ""
    expect printed.stdout.starts_with("<svg ") and printed.stdout.ends_with("</svg>\n")
    expect run_command("-", input: short_ride) == printed
    expect run_command("ride.json -o ride.svg") == CommandResult {}
    expect read_file("ride.svg") == printed.stdout
  })
}

test "a bad scene exits with 1, and writes nothing" with scenarios {
  with_tool(() => {
    expect run_command("- -o ride.svg", input: ride_json.replace("3.6", "-3.6")) == CommandResult {
      exit_code: 1,
      stderr: "horse: \"speeds[4].speed\": must be 0 to 100 m/s\n",
    }

    expect run_command("-", input: "").exit_code == 1
    expect read_file("ride.svg") is none
  })
}

test "files that can't be used are reported, and the scene is never overwritten" with scenarios {
  with_tool(() => {
    expect run_command("x")
      == CommandResult { exit_code: 2, stderr: "horse: \"x\": no such file or folder\n" }
    expect run_command("ride.json -o x/ride.svg").exit_code == 3
    expect run_command("ride.json -o {"x".repeat(300)}").exit_code == 3
    expect run_command("ride.json -o ./ride.json").exit_code == 2
    expect read_file("ride.json") == short_ride
  })
}

test "a scene that comes on standard input isn't overwritten either" with scenarios {
  with_tool(() => {
    expect run_command("- -o ride.json", input: short_ride) == CommandResult {
      exit_code: 2,
      stderr: "horse: --out would overwrite the scene (see --help)\n",
    }

    expect read_file("ride.json") == short_ride
  })
}

fn refused(message: Str) -> CommandResult {
  CommandResult { exit_code: 2, stderr: "horse: {message} (see --help)\n" }
}

// The first cell of each row below the header.
fn frame_numbers(chart: Str) -> Text { chart.lines()[1..].map(row => row.cut(',').0).join(" ") }

test "a chart of the chosen frames is printed or saved" with scenarios {
  with_tool(() => {
    printed = run_command("ride.json --chart")
    expect printed.exit_code == 0 and printed.stderr == "" and printed.stdout.lines().size == 25
    expect run_command("ride.json --chart --fps 24 --frames 1-24 --every 1") == printed
    expect run_command("ride.json --chart --out ride.csv") == CommandResult {}
    expect read_file("ride.csv") == printed.stdout

    expect frame_numbers(run_command("ride.json --chart --fps 2.001").stdout) == "1 2 3"
    expect frame_numbers(run_command("ride.json --chart --frames 7").stdout) == "7"
    expect frame_numbers(run_command("ride.json --chart --frames 7-20 --every 5").stdout)
      == "7 12 17"
  })
}

test "options that don't fit exit with 2, and write nothing" with scenarios {
  options = each(
    "--fps 24",
    "--frames 1",
    "--every 1",
    "--chart --fps 0.999",
    "--chart --fps 120.001",
    "--chart --fps 24.0001",
    "--chart --frames 0",
    "--chart --frames 5-4",
    "--chart --every 0",
    "--chart --every 1.5",
  )

  with_tool(() => {
    run = run_command("ride.json --out saved {options}")
    expect run.exit_code == 2 and run.stdout == "" and read_file("saved") is none
  })
}

test "a frame past the end is refused with the last frame's number" with scenarios {
  scene = json.encode(samples.ride_at([(0, 0), (1, 0), (1.5, 1.4), (2, 1.4)]))
  frames = each("40-49", "49", "50-60", "40-49 --every 5")
  with_tool(() => {
    expect run_command("- --chart --frames {frames}", input: scene)
      == refused("--frames goes past the ride's end, and its last frame is 48")
  })
}

test "a chart can't overwrite the scene, and exits with 3 if it can't be saved" with scenarios {
  with_tool(() => {
    expect run_command("ride.json --chart -o ride.json")
      == refused("--out would overwrite the scene")
    expect read_file("ride.json") == short_ride
    expect run_command("ride.json --chart -o x/ride.csv").exit_code == 3
  })
}
