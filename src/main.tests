// These tests run the real main on a simulated machine.
import json
import server/scenarios { CommandResult, read_file, read_file_bytes, run_command, write_file }
import ./cycles
import ./drawing { lit_hooves }
import ./player { Player }
import ./samples { Sketch, ride_json }
import ./scene { Cycle, Hoof, Number, Scene }

const short_ride = `
  {
    "gaits": [{ "name": "amble", "from_speed": 0, "footfalls": [
      { "hoof": "left_hind", "lands": 0, "down": 0.6 },
      { "hoof": "left_fore", "lands": 0.2, "down": 0.6 },
      { "hoof": "right_hind", "lands": 0.5, "down": 0.6 },
      { "hoof": "right_fore", "lands": 0.7, "down": 0.6 } ] }],
    "speeds": [{ "time": 0, "speed": 1 }, { "time": 1, "speed": 2 }]
  }
  `

const over_scene = `--out would overwrite a file that may be a scene, as it begins with {`

fn with_tool(steps: fn()) {
  scenarios.run(main, autostart: false, files: [("ride.json", short_ride)], steps)
}

test "the same SVG is printed or saved, from a file or standard input" with scenarios {
  with_tool(() => {
    printed = run_command("ride.json")
    expect printed.exit_code == 0 and printed.stderr == ""
    expect printed.stdout.starts_with("<svg ") and printed.stdout.ends_with("</svg>\n")
    expect run_command("-", input: short_ride) == printed
    expect run_command("ride.json -o ride.svg") == CommandResult {}
    expect read_file("ride.svg") == printed.stdout
  })
}

test "a bad scene exits with 1, and writes nothing" with scenarios {
  with_tool(() => {
    expect run_command("- -o ride.svg", input: ride_json.replace("3.6", "-3.6")) == CommandResult {
      exit_code: 1,
      stderr: "horse: \"speeds[4].speed\": must be 0 to 100 m/s\n",
    }

    expect run_command("-", input: "").exit_code == 1
    expect read_file("ride.svg") is none
  })
}

test "a cycle that's too long, or isn't whole frames, exits with 1 and is named" with scenarios {
  scene = ride_json.replace(`"walk",`, `"walk", "cycle": { "frames": ` + each("49", "15.5") + " },")
  with_tool(() => {
    run = run_command("- --chart", input: scene)
    expect run.exit_code == 1 and run.stdout == "" and run.stderr.contains("cycle")
  })
}

test "files that can't be used are reported, and the scene is never overwritten" with scenarios {
  with_tool(() => {
    expect run_command("x")
      == CommandResult { exit_code: 2, stderr: "horse: \"x\": no such file or folder\n" }
    expect run_command("ride.json -o x/ride.svg").exit_code == 3
    expect run_command("ride.json -o {"x".repeat(300)}").exit_code == 3
    expect run_command("ride.json -o ./ride.json").exit_code == 2
    expect read_file("ride.json") == short_ride
  })
}

test "a scene that comes on standard input isn't overwritten either" with scenarios {
  with_tool(() => {
    expect run_command("- -o ride.json", input: short_ride) == refused(over_scene)
    expect read_file("ride.json") == short_ride
  })
}

fn refused(message: Str) -> CommandResult {
  CommandResult { exit_code: 2, stderr: "horse: {message} (see --help)\n" }
}

test "a scene that's edited on its way in isn't overwritten" with scenarios {
  standing = json.encode(samples.ride_at([(0, 0), (1, 0)]))
  edited = json.encode(Scene { ..samples.ride_at([(0, 0), (1, 0)]), wobble: 0.3 })
  with_tool(() => {
    write_file("scene.json", "\n{standing}")
    expect run_command("- --chart --out scene.json", input: edited) == refused(over_scene)
    expect run_command("scene.json --chart --frames 1").stdout.lines()[1]
      == "1,0.000,0.000,0.000,standing,down,down,down,down,"
  })
}

// The first cell of each row below the header.
fn frame_numbers(chart: Str) -> Text { chart.lines()[1..].map(row => row.cut(',').0).join(" ") }

test "a chart of the chosen frames is printed or saved" with scenarios {
  with_tool(() => {
    printed = run_command("ride.json --chart")
    expect printed.exit_code == 0 and printed.stderr == "" and printed.stdout.lines().size == 25
    expect run_command("ride.json --chart --fps 24 --frames 1-24 --every 1") == printed
    expect run_command("ride.json --chart --out ride.csv") == CommandResult {}
    expect read_file("ride.csv") == printed.stdout

    expect frame_numbers(run_command("ride.json --chart --fps 2.001").stdout) == "1 2 3"
    expect frame_numbers(run_command("ride.json --chart --frames 7").stdout) == "7"
    expect frame_numbers(run_command("ride.json --chart --frames 7-20 --every 5").stdout)
      == "7 12 17"
  })
}

test "options that don't fit exit with 2, and write nothing" with scenarios {
  options = each(
    "--fps 24",
    "--frames 1",
    "--every 1",
    "--chart --fps 0.999",
    "--chart --fps 120.001",
    "--chart --fps 24.0001",
    "--chart --frames 0",
    "--chart --frames 5-4",
    "--chart --every 0",
    "--chart --every 1.5",
    "--stills shots",
    "--chart --sheet",
    "--sheet --frames 25",
  )

  with_tool(() => {
    run = run_command("ride.json --out saved {options}")
    expect run.exit_code == 2 and run.stdout == "" and read_file("saved") is none
  })
}

fn moving_off() -> Text {
  json.encode(samples.ride_at([(0, 0), (1, 0), (1.5, 1.4), (2, 1.4)]))
}

test "a frame past the end is refused with the last frame's number" with scenarios {
  frames = each("40-49", "49", "50-60", "40-49 --every 5")
  with_tool(() => {
    expect run_command("- --chart --frames {frames}", input: moving_off())
      == refused("--frames goes past the ride's end, and its last frame is 48")
  })
}

test "a chart can't overwrite the scene, and exits with 3 if it can't be saved" with scenarios {
  with_tool(() => {
    expect run_command("ride.json --chart -o ride.json") == refused(over_scene)
    expect read_file("ride.json") == short_ride
    expect run_command("ride.json --chart -o x/ride.csv").exit_code == 3
  })
}

fn saved_still(name: Str) -> Player { Player(read_file(name) else panic("{name} wasn't saved")) }

fn labels(still: Player) -> List<Text> {
  still.all("font-size='24'", "text").map(label => still.text(label))
}

test "stills are saved by number in a new folder, and nothing is printed" with scenarios {
  with_tool(() => {
    expect run_command("- --stills new/shots --frames 25-26", input: moving_off())
      == CommandResult {}
    expect read_file("new/shots/000024.svg") is none and read_file("new/shots/000027.svg") is none

    standing = saved_still("new/shots/000025.svg")
    expect labels(standing) == ["standing", "25"] and lit_hooves(standing) == Hoof.all[..]
    walking = saved_still("new/shots/000026.svg")
    expect labels(walking) == ["walk", "26"] and lit_hooves(walking) == Hoof.all[1..]
  })
}

test "stills replace files of their names, and leave the others alone" with scenarios {
  with_tool(() => {
    for name in ["000001.svg", "000002.svg", "notes.txt"] { write_file("shots/{name}", "old") }
    expect run_command("ride.json --stills shots --frames 1-3 --every 2") == CommandResult {}
    expect labels(saved_still("shots/000001.svg")) == ["amble", "1"]
    expect read_file("shots/000002.svg") == "old" and read_file("shots/notes.txt") == "old"
  })
}

test "no still is saved if one would overwrite the scene" with scenarios {
  with_tool(() => {
    write_file("shots/000002.svg", moving_off())
    expect run_command(
      "{each("shots/000002.svg", "-")} --stills shots --frames 1-3",
      input: moving_off(),
    ) == refused(`--stills would overwrite 000002.svg, which may be a scene, as it begins with {`)
    expect read_file("shots/000001.svg") is none and read_file("shots/000002.svg") == moving_off()

    expect run_command("shots/000002.svg --stills shots --frames 1-3 --every 2") == CommandResult {}
  })
}

test "stills that are refused exit with 2, and unsaved ones with 3" with scenarios {
  with_tool(() => {
    expect run_command("ride.json --stills shots --chart").exit_code == 2
    expect run_command("ride.json --stills shots --sheet").exit_code == 2
    long_ride = json.encode(samples.ride_at([(0, 0), (100.001, 0)]))
    expect run_command("- --stills shots --fps 100", input: long_ride)
      == refused("10001 frames are too many, so choose at most 10000 with --frames or --every")
    expect read_file("shots/000001.svg") is none

    expect run_command("ride.json --stills ride.json").exit_code == 3
    expect read_file("ride.json") == short_ride
  })
}

test "a sheet is printed or saved, but not over the scene" with scenarios {
  galloping = json.encode(samples.ride_at([(0, 12), (1, 12)]))
  with_tool(() => {
    printed = run_command("- --sheet --frames 1-14", input: galloping)
    expect printed.exit_code == 0 and printed.stdout.count(" panel'") == 14
    expect run_command("- --sheet --frames 1-14 --out sheet.svg", input: galloping)
      == CommandResult {}
    expect read_file("sheet.svg") == printed.stdout
    expect run_command("ride.json --sheet -o ride.json") == refused(over_scene)
  })
}

test "a sheet takes 120 frames, counting only those that are chosen" with scenarios {
  with_tool(() => {
    expect run_command("- --sheet --fps 120 --every 2", input: moving_off()).stdout.count(" panel'")
      == 120
    expect run_command("- --sheet --fps 120 --frames 1-121 -o sheet.svg", input: moving_off())
      == refused("121 frames are too many, so choose at most 120 with --frames or --every")
    expect read_file("sheet.svg") is none
  })
}

test "a run that fails names the cause, and writes nothing" with scenarios {
  walking = json.encode(samples.ride_at([(0, 1.4), (6, 1.4)]))
  notes = "\u{feff}\n  \{\"take\": 3}\n"
  (command, exit_code, cause) = each(
    ("misspelled.json --out ride.svg", 1, "hieght"),
    ("missing.json --out ride.svg", 2, "missing.json"),
    ("scene.json --out nowhere/ride.svg", 3, "nowhere"),
    ("scene.json --sheet --frames 1-121 --out sheet.svg", 2, "120"),
    ("scene.json --out notes.json", 2, "scene"),
  )

  with_tool(() => {
    write_file("scene.json", walking)
    write_file("misspelled.json", walking.replace("height", "hieght"))
    write_file("notes.json", notes)
    run = run_command(command)
    expect run.exit_code == exit_code and run.stdout == "" and run.stderr.contains(cause)
    expect ["ride.svg", "nowhere/ride.svg", "sheet.svg"].all(name => read_file(name) is none)
    expect read_file("notes.json") == notes
  })
}

type Encoding = unmarked | utf8 | utf16_le | utf16_be | utf32_le | utf32_be
type Blank = space | tab | line_feed | carriage_return | many_pages

// ASCII text, after the byte-order mark of its encoding.
fn encoded(text: Str, encoding: Encoding) -> List<u8> {
  codes = [u32(0xfeff)] + text.bytes.map(letter => u32(letter))
  match encoding {
    :unmarked => copy text.bytes
    :utf8 => concat(["\u{feff}", text])
    :utf16_le => codes.flat_map(code => copy u16(code).le_bytes()[..])
    :utf16_be => codes.flat_map(code => copy u16(code).be_bytes()[..])
    :utf32_le => codes.flat_map(code => copy code.le_bytes()[..])
    :utf32_be => codes.flat_map(code => copy code.be_bytes()[..])
  }
}

table white_space(blank: Blank) -> Text {
  :space           => " "
  :tab             => "\t"
  :line_feed       => "\n"
  :carriage_return => "\r"
  :many_pages      => "\n".repeat(70_000)
}

test "each output replaces a file unless it begins with a brace, and then writes nothing" (
  encoding: Encoding,
  blanks: [Blank?; 3],
) with scenarios {
  lead = blanks.filter_map(blank => blank.map(white_space)).join("")
  with_tool(() => {
    for start in ["\{", `{"gaits": [`, ride_json, "", "[\{", "<svg>\{", "frame,\{"] {
      had = encoded(lead + start, encoding)
      for output in ["-o", "--chart -o", "--sheet --frames 1 -o", "--frames 1-2 --stills"] {
        write_file("shots/000001.svg", "old")
        write_file("shots/000002.svg", had)
        target = if output.ends_with("--stills") { "shots" } else { "shots/000002.svg" }
        run = run_command("ride.json {output} {target}")
        is_kept = read_file_bytes("shots/000002.svg") == had
        if start.starts_with("\{") {
          expect run.exit_code == 2 and run.stdout == "" and run.stderr.contains("scene")
          expect is_kept and read_file("shots/000001.svg") == "old"
        } else {
          expect run == CommandResult {} and not is_kept
        }
      }
    }
  })
}

fn warning(gait: Str, time: Str) -> Text {
  "horse: {gait}: a hoof first runs out of reach and lifts early at {time} s. A shorter cycle would make room.\n"
}

fn floating_gallop() -> Text {
  json.encode(samples.with_cycle(samples.ride_at([(0, 12), (10, 12)]), "gallop", Cycle {
    frames: 48,
  }))
}

test "a cycle that's too long is still charted, with a warning" with scenarios {
  with_tool(() => {
    run = run_command("- --chart --frames 3-4", input: floating_gallop())
    expect run.exit_code == 0 and run.stderr == warning("gallop", "0.100")
    expect run.stdout.lines()[1..] == [
      "3,0.083,0.996,12.000,gallop,down,up,up,up,",
      "4,0.125,1.500,12.000,gallop,up,up,up,up,left_hind lifts",
    ]
  })
}

test "every output warns of it, whichever frames are chosen" with scenarios {
  options =
    each("-o ride.svg", "--chart --frames 1", "--sheet --frames 200", "--stills a --frames 1")
  with_tool(() => {
    run = run_command("- {options}", input: floating_gallop())
    expect run.exit_code == 0 and run.stderr == warning("gallop", "0.100")
  })
}

test "a run that's refused has no warning, and gives the first of its refusals" with scenarios {
  past_end = "--frames goes past the ride's end, and its last frame is 240"
  (options, message): (Str, Str) = each(
    ("-o ride.json", over_scene),
    ("--chart --frames 241", past_end),
    ("--chart --frames 241 -o ride.json", over_scene),
    ("--sheet", "240 frames are too many, so choose at most 120 with --frames or --every"),
    (
      "--stills shots",
      `--stills would overwrite 000001.svg, which may be a scene, as it begins with {`,
    ),
    ("--stills shots --frames 1-241", past_end),
  )

  with_tool(() => {
    write_file("shots/000001.svg", short_ride)
    expect run_command("- {options}", input: floating_gallop()) == refused(message)
  })
}

test "warnings come after the stills' folder is made, and before the output is saved"
    with scenarios {
  with_tool(() => {
    no_folder = run_command("- --stills ride.json", input: floating_gallop())
    expect no_folder.exit_code == 3
      and no_folder.stderr.starts_with("horse: the SVG wasn't written")

    unsaved = run_command("- --chart -o x/ride.csv", input: floating_gallop())
    expect unsaved.exit_code == 3
    expect unsaved.stderr.starts_with(
      warning("gallop", "0.100") + "horse: the chart wasn't written"
    )
  })
}

test "a cycle that fits has no warning" with scenarios {
  walking = samples.with_cycle(samples.ride_at([(0, 1.2), (4, 1.2)]), "walk", Cycle { frames: 23 })
  with_tool(() => {
    run = run_command("- --chart --frames 20-68", input: json.encode(walking))
    expect run.exit_code == 0 and run.stderr == ""
  })
}

// At 12 m/s, the gallop's 11 frames only just fit, and a shift's own pace has no reach to spare.
test "a shift into a cycle that fits has no warning, wherever it falls in a stride" with scenarios {
  with_tool(() => {
    for start in 1000..1700 by 20 {
      at = Number.units(start)
      quickening = samples.ride_at([(0, 7), (at, 7), (at + 0.1, 12), (6, 12)])
      scene = samples.with_cycle(quickening, "gallop", Cycle { frames: 11 })
      expect run_command("- --chart --frames 1", input: json.encode(scene)).stderr == ""
    }
  })
}

// Reach first lifts a hoof at 0.181 s, while another is still down from the halt.
test "an early lift isn't warned of until the cycle has taken over from a halt" with scenarios {
  lurching = samples.ride_at([(0, 0.5), (0.15, 0.5), (0.151, 0), (0.152, 20), (2, 20)])
  scene = samples.with_cycle(Scene { ..lurching, gaits: [lurching.gaits[0]] }, "walk", Cycle {
    frames: 12,
  })

  with_tool(() => {
    expect run_command("- --chart", input: json.encode(scene)).stderr == warning("walk", "0.223")
  })
}

test "a ride that ends as a hoof would first lift early has no warning" with scenarios {
  (end, printed): (scene.Seconds, Text) = each((0.1, ""), (0.101, warning("gallop", "0.100")))
  brief = samples.with_cycle(samples.ride_at([(0, 12), (end, 12)]), "gallop", Cycle { frames: 48 })
  with_tool(() => {
    expect run_command("- --chart", input: json.encode(brief)).stderr == printed
  })
}

test "a warning is one line, whatever the gait's name" with scenarios {
  scene = floating_gallop().replace(`"gallop"`, `"tölt,\n\"flying\""`)
  with_tool(() => {
    expect run_command("- --chart", input: scene).stderr == warning(`tölt,\x0a"flying"`, "0.100")
  })
}

test "in any scene, just the gaits whose cycles lift a hoof early get a line, with the first time" (
  sketch: Sketch,
) with scenarios {
  with_tool(() => {
    for drawn in sketch.scenes_without_cycles() {
      scene = sketch.cycled(cycles.slowed(drawn))
      plan = planner.plan(scene)
      run = run_command("- --chart --frames 1", input: json.encode(scene))
      var warned = 0
      for i, gait in scene.gaits {
        lifts = cycles.early_lifts(scene, plan, i)
        told = lifts.possible.first_where(time => {
          run.stderr.contains(warning(gait.name, Number.units(time).text()))
        })

        if lifts.sure.first() is some(first) { expect told is some(time) and time <= first }
        if told is not none { warned += 1 }
      }

      expect run.exit_code == 0 and run.stderr.count("\n") == warned
    }
  })
}
