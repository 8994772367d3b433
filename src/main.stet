import cli
import io
import system
import ./chart
import ./film { Choice, Frame }
import ./overwrite { may_be_scene }
import ./picture
import ./planner { Plan }
import ./scene { Number, Scene }
import ./sheet
import ./warnings

const max_panels = 120
const max_stills = 10_000

// Animates a horse that changes gait as its speed changes, as an SVG file or frame by frame.
data Options {
  scene: cli.FileOrDash,   // the body, gaits and speeds in JSON, or - for standard input
  out: cli.File?,          // save the output here, and don't print it
  chart: Bool,             // print CSV, with a row for each frame
  sheet: Bool,             // print one SVG, with a panel for each frame
  stills: cli.File?,       // save an SVG of each frame in this folder
  fps: film.Rate?,         // frames a second, from 1 to 120 (default 24)
  frames: film.Range?,     // the first and last frames, or just one (default all)
  spacing: film.Spacing?,  // take one frame in K (default 1)
}
  where [chart, sheet, stills is not none].count(given => given) <= 1,
    "only one of --chart, --sheet and --stills can be given",
    out is none or stills is none, "--out can't be given with --stills",
    chart or sheet or stills is not none or (fps is none and frames is none and spacing is none),
    "--fps, --frames and --every need --chart, --sheet or --stills"

Options is cli.Cli {
  scene as "SCENE",
  out as "-o --out FILE",
  stills as "--stills FOLDER",
  fps as "--fps N",
  frames as "--frames A-B",
  spacing as "--every K"
}

// What a run writes, once nothing is left to refuse.
type Output =
  | animation
  | chart(frames: List<Frame>)
  | sheet(frames: List<Frame>)
  | stills(folder: Path, frames: List<Frame>)

fn refusal(message: LogLine) -> cli.Error { cli.invalid("horse", message) }

fn Options.chosen_frames(self, scene: Scene, limit: Int? = none) -> List<Frame> {
  choice = Choice { rate: @fps else 24, range: @frames, spacing: @spacing else 1 }
  frames = choice.frames(scene.duration()) catch e {
    fail refusal("--frames goes past the ride's end, and its last frame is {e.last}")
  }

  if limit is some(most) and frames.size > most {
    fail refusal(
      "{frames.size} frames are too many, so choose at most {most} with --frames or --every"
    )
  }

  frames
}

fn still_name(frame: Frame) -> Text { "{frame.number.zero_pad(6)}.svg" }

fn prepare_stills(folder: Path, frames: [Frame]) {
  // A link is followed only to look for a scene, which is as far as the limits let it lead.
  for name in frames.map(still_name) {
    file: Path = "{folder}/{name}"
    if may_be_scene(file.any_links()) {
      fail refusal("--stills would overwrite {name}, which may be a scene, as it begins with \{")
    }
  }

  io.make_folders(folder)
}

// Makes every refusal that needs the scene or the disk. Only then does it make the stills' folder.
fn prepare(options: Options, scene: Scene) -> Output {
  if options.out is some(file) and may_be_scene(file.path()) {
    fail refusal("--out would overwrite a file that may be a scene, as it begins with \{")
  }

  if options.stills is some(folder) {
    frames = options.chosen_frames(scene, max_stills)
    prepare_stills(folder.path(), frames)
    :stills(folder.path(), frames)
  } else if options.chart {
    :chart(options.chosen_frames(scene))
  } else if options.sheet {
    :sheet(options.chosen_frames(scene, max_panels))
  } else {
    :animation
  }
}

fn warn(scene: Scene, plan: Plan) {
  for gait, time in warnings.early_lifts(scene, plan) {
    name = system.unquoted_line(scene.gaits[gait].name)
    Log.line(
      "horse: {name}: a hoof first runs out of reach and lifts early at {Number.units(time)} s. A shorter cycle would make room."
    )
  }
}

// Stills can be made again, and syncing each one would take most of the time.
fn save_stills(folder: Path, scene: Scene, plan: Plan, frames: [Frame]) {
  picture.draw_stills(scene, plan, frames, (frame, still) => {
    io.save("{folder}/{still_name(frame)}", still, durable: false)
  })
}

// Refusals come before warnings, and warnings before the output.
fn write(options: Options, scene: Scene) {
  output = prepare(options, scene)
  plan = planner.plan(scene)
  warn(scene, plan)
  text = match output {
    :animation => picture.draw(scene, plan)
    :chart(frames) => chart.write(scene, plan, frames)
    :sheet(frames) => sheet.draw(scene, plan, frames)
    :stills(folder, frames) => return save_stills(folder, scene, plan, frames)
  }

  io.save_or_print(options.out?.path(), add => add(text))
}

fn main() -> u8 {
  options = cli.read<Options>("horse") catch e { return cli.report(e) }
  text = io.reader_or_stdin(options.scene.path()).read_all() catch e {
    return io.report(2, "horse: {e}")
  }

  parsed = scene.parse(text) catch e { return io.report(1, "horse: {e}") }
  write(options, parsed) catch e {
    return match e {
      cli.Error(refused) => cli.report(refused)
      io.Error(cause) if options.chart => io.report(3, "horse: the chart wasn't written: {cause}")
      io.Error(cause) => io.report(3, "horse: the SVG wasn't written: {cause}")
    }
  }

  0
}
