import cli
import io
import ./chart
import ./film { Choice, Frame }
import ./picture
import ./scene { Scene }

// Animates a horse that changes gait as its speed changes, as an SVG file or frame by frame.
data Options {
  scene: cli.FileOrDash,  // the body, gaits and speeds in JSON, or - for standard input
  out: cli.File?,         // save the output here, and don't print it
  chart: Bool,            // print CSV, with a row for each frame
  fps: film.Rate?,        // frames a second, from 1 to 120 (default 24)
  frames: film.Range?,    // the first and last frames, or just one (default all)
  step: film.Step?,       // take one frame in K (default 1)
}
  where chart or (fps is none and frames is none and step is none),
    "--fps, --frames and --every need --chart"

Options is cli.Cli {
  scene as "SCENE",
  out as "-o --out FILE",
  fps as "--fps N",
  frames as "--frames A-B",
  step as "--every K"
}

fn refusal(message: LogLine) -> cli.Error { cli.invalid("horse", message) }

fn Options.chosen_frames(self, scene: Scene) -> List<Frame> {
  choice = Choice { rate: @fps else 24, range: @frames, step: @step else 1 }
  choice.frames(scene.duration()) catch e {
    fail refusal("--frames goes past the ride's end, and its last frame is {e.last}")
  }
}

// This goes by what the file holds, since a pipe doesn't say which file its scene came from.
fn holds_scene(out: cli.File?, text: [u8]) -> Bool {
  out is some(file)
    and io.stat(file.path()) is some(stat)
    and stat.kind == :file
    and stat.size == text.size
    and io.read(file.path()) == text
}

// `text` is what the scene was read from.
fn write(options: Options, scene: Scene, text: [u8]) {
  frames = if options.chart { options.chosen_frames(scene) } else { [] }
  if holds_scene(options.out, text) { fail refusal("--out would overwrite the scene") }

  output = if options.chart { chart.write(scene, frames) } else { picture.draw(scene) }
  io.save_or_print(options.out?.path(), add => add(output))
}

fn main() -> u8 {
  options = cli.read<Options>("horse") catch e { return cli.report(e) }
  text = io.reader_or_stdin(options.scene.path()).read_all() catch e {
    return io.report(2, "horse: {e}")
  }

  parsed = scene.parse(text) catch e { return io.report(1, "horse: {e}") }
  write(options, parsed, text) catch e {
    return match e {
      cli.Error(refused) => cli.report(refused)
      io.Error(cause) if options.chart => io.report(3, "horse: the chart wasn't written: {cause}")
      io.Error(cause) => io.report(3, "horse: the SVG wasn't written: {cause}")
    }
  }

  0
}
