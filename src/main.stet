import cli
import io
import system
import ./chart
import ./film { Choice, Frame }
import ./picture
import ./planner { Plan }
import ./scene { Number, Scene }
import ./sheet
import ./warnings

const max_panels = 120
const max_stills = 10_000

const byte_order_marks: List<List<u8>> = [
  [0xef, 0xbb, 0xbf],
  [0xff, 0xfe],
  [0xfe, 0xff],
  [0, 0, 0xfe, 0xff],
]

// Animates a horse that changes gait as its speed changes, as an SVG file or frame by frame.
data Options {
  scene: cli.FileOrDash,  // the body, gaits and speeds in JSON, or - for standard input
  out: cli.File?,         // save the output here, and don't print it
  chart: Bool,            // print CSV, with a row for each frame
  sheet: Bool,            // print one SVG, with a panel for each frame
  stills: cli.File?,      // save an SVG of each frame in this folder
  fps: film.Rate?,        // frames a second, from 1 to 120 (default 24)
  frames: film.Range?,    // the first and last frames, or just one (default all)
  step: film.Step?,       // take one frame in K (default 1)
}
  where [chart, sheet, stills is not none].count(given => given) <= 1,
    "only one of --chart, --sheet and --stills can be given",
    out is none or stills is none, "--out can't be given with --stills",
    chart or sheet or stills is not none or (fps is none and frames is none and step is none),
    "--fps, --frames and --every need --chart, --sheet or --stills"

Options is cli.Cli {
  scene as "SCENE",
  out as "-o --out FILE",
  stills as "--stills FOLDER",
  fps as "--fps N",
  frames as "--frames A-B",
  step as "--every K"
}

fn refusal(message: LogLine) -> cli.Error { cli.invalid("horse", message) }

fn Options.chosen_frames(self, scene: Scene, limit: Int? = none) -> List<Frame> {
  choice = Choice { rate: @fps else 24, range: @frames, step: @step else 1 }
  frames = choice.frames(scene.duration()) catch e {
    fail refusal("--frames goes past the ride's end, and its last frame is {e.last}")
  }

  if limit is some(most) and frames.size > most {
    fail refusal(
      "{frames.size} frames are too many, so choose at most {most} with --frames or --every"
    )
  }

  frames
}

// Whether it's an ordinary file that begins with a brace, after any byte-order mark and white
// space. This goes by what the file holds, since a pipe doesn't say where its scene came from, and
// may have changed it on the way.
fn may_be_scene(file: Path) -> Bool {
  if io.stat(file)?.kind != :file { return false }

  var reader = io.reader(file)
  _ = reader.fill(4)
  mark = byte_order_marks.find_where(it => reader.buffered().starts_with(it))
  if mark is some(i) { reader.skip(byte_order_marks[i].size) }
  for chunk in take reader {
    // UTF-16 and UTF-32 pad each of these characters with zeros.
    first = chunk.first_where(byte => not byte.is_space() and (byte != 0 or mark is none))
    if first is some(byte) { return byte == '{' }
  }

  false
}

fn plan_and_warn(scene: Scene) -> Plan {
  plan = planner.plan(scene)
  for gait, time in warnings.early_lifts(scene, plan) {
    name = system.unquoted_line(scene.gaits[gait].name)
    Log.line(
      "horse: {name}: a hoof first runs out of reach and lifts early at {Number.units(time)} s. A shorter cycle would make room."
    )
  }

  plan
}

fn still_name(frame: Frame) -> Text { "{frame.number.zero_pad(6)}.svg" }

fn save_stills(folder: Path, scene: Scene, frames: [Frame]) {
  // A link is followed only to look for a scene, which is as far as the limits let it lead.
  for name in frames.map(still_name) {
    file: Path = "{folder}/{name}"
    if may_be_scene(file.any_links()) {
      fail refusal("--stills would overwrite {name}, which may be a scene, as it begins with \{")
    }
  }

  // Stills can be made again, and syncing each one would take most of the time.
  io.make_folders(folder)
  picture.draw_stills(scene, plan_and_warn(scene), frames, (frame, still) => {
    io.save("{folder}/{still_name(frame)}", still, durable: false)
  })
}

fn write(options: Options, scene: Scene) {
  if options.stills is some(folder) {
    return save_stills(folder.path(), scene, options.chosen_frames(scene, max_stills))
  }

  if options.out is some(file) and may_be_scene(file.path()) {
    fail refusal("--out would overwrite a file that may be a scene, as it begins with \{")
  }

  output = if options.chart {
    frames = options.chosen_frames(scene)
    chart.write(scene, plan_and_warn(scene), frames)
  } else if options.sheet {
    frames = options.chosen_frames(scene, max_panels)
    sheet.draw(scene, plan_and_warn(scene), frames)
  } else {
    picture.draw(scene, plan_and_warn(scene))
  }

  io.save_or_print(options.out?.path(), add => add(output))
}

fn main() -> u8 {
  options = cli.read<Options>("horse") catch e { return cli.report(e) }
  text = io.reader_or_stdin(options.scene.path()).read_all() catch e {
    return io.report(2, "horse: {e}")
  }

  parsed = scene.parse(text) catch e { return io.report(1, "horse: {e}") }
  write(options, parsed) catch e {
    return match e {
      cli.Error(refused) => cli.report(refused)
      io.Error(cause) if options.chart => io.report(3, "horse: the chart wasn't written: {cause}")
      io.Error(cause) => io.report(3, "horse: the SVG wasn't written: {cause}")
    }
  }

  0
}
