import cli
import io
import ./chart
import ./film { Choice, Frame }
import ./picture
import ./scene { Scene }
import ./sheet

const max_panels = 120
const max_stills = 10_000

// Animates a horse that changes gait as its speed changes, as an SVG file or frame by frame.
data Options {
  scene: cli.FileOrDash,  // the body, gaits and speeds in JSON, or - for standard input
  out: cli.File?,         // save the output here, and don't print it
  chart: Bool,            // print CSV, with a row for each frame
  sheet: Bool,            // print one SVG, with a panel for each frame
  stills: cli.File?,      // save an SVG of each frame in this folder
  fps: film.Rate?,        // frames a second, from 1 to 120 (default 24)
  frames: film.Range?,    // the first and last frames, or just one (default all)
  step: film.Step?,       // take one frame in K (default 1)
}
  where [chart, sheet, stills is not none].count(given => given) <= 1,
    "only one of --chart, --sheet and --stills can be given",
    out is none or stills is none, "--out can't be given with --stills",
    chart or sheet or stills is not none or (fps is none and frames is none and step is none),
    "--fps, --frames and --every need --chart, --sheet or --stills"

Options is cli.Cli {
  scene as "SCENE",
  out as "-o --out FILE",
  stills as "--stills FOLDER",
  fps as "--fps N",
  frames as "--frames A-B",
  step as "--every K"
}

fn refusal(message: LogLine) -> cli.Error { cli.invalid("horse", message) }

fn Options.chosen_frames(self, scene: Scene, limit: Int? = none) -> List<Frame> {
  choice = Choice { rate: @fps else 24, range: @frames, step: @step else 1 }
  frames = choice.frames(scene.duration()) catch e {
    fail refusal("--frames goes past the ride's end, and its last frame is {e.last}")
  }

  if limit is some(most) and frames.size > most {
    fail refusal(
      "{frames.size} frames are too many, so choose at most {most} with --frames or --every"
    )
  }

  frames
}

// This goes by what the file holds, since a pipe doesn't say which file its scene came from.
fn holds_scene(file: Path, text: [u8]) -> Bool {
  io.stat(file) is some(stat)
    and stat.kind == :file
    and stat.size == text.size
    and io.read(file) == text
}

fn still_name(frame: Frame) -> Text { "{frame.number.zero_pad(6)}.svg" }

fn save_stills(folder: Path, scene: Scene, frames: [Frame], text: [u8]) {
  // A link is followed only to look for the scene, which is as far as the limits let it lead.
  for name in frames.map(still_name) {
    file: Path = "{folder}/{name}"
    if holds_scene(file.any_links(), text) {
      fail refusal("--stills would overwrite the scene, in {name}")
    }
  }

  // Stills can be made again, and syncing each one would take most of the time.
  io.make_folders(folder)
  picture.draw_stills(scene, frames, (frame, still) => {
    io.save("{folder}/{still_name(frame)}", still, durable: false)
  })
}

// `text` is what the scene was read from.
fn write(options: Options, scene: Scene, text: [u8]) {
  if options.stills is some(folder) {
    return save_stills(folder.path(), scene, options.chosen_frames(scene, max_stills), text)
  }

  if options.out is some(file) and holds_scene(file.path(), text) {
    fail refusal("--out would overwrite the scene")
  }

  output = if options.chart {
    chart.write(scene, options.chosen_frames(scene))
  } else if options.sheet {
    sheet.draw(scene, options.chosen_frames(scene, max_panels))
  } else {
    picture.draw(scene)
  }

  io.save_or_print(options.out?.path(), add => add(output))
}

fn main() -> u8 {
  options = cli.read<Options>("horse") catch e { return cli.report(e) }
  text = io.reader_or_stdin(options.scene.path()).read_all() catch e {
    return io.report(2, "horse: {e}")
  }

  parsed = scene.parse(text) catch e { return io.report(1, "horse: {e}") }
  write(options, parsed, text) catch e {
    return match e {
      cli.Error(refused) => cli.report(refused)
      io.Error(cause) if options.chart => io.report(3, "horse: the chart wasn't written: {cause}")
      io.Error(cause) => io.report(3, "horse: the SVG wasn't written: {cause}")
    }
  }

  0
}
