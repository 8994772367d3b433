import cli
import io
import ./picture
import ./scene

// Animates a horse that changes gait as its speed changes, as an SVG file.
data Options {
  scene: cli.FileOrDash,  // the body, gaits and speeds in JSON, or - for standard input
  out: cli.File?,         // save the SVG here, and don't print it
}

Options is cli.Cli { scene as "SCENE", out as "-o --out FILE" }

// This goes by what the file holds, since a pipe doesn't say which file its scene came from.
fn holds_scene(out: cli.File?, text: [u8]) -> Bool {
  out is some(file)
    and io.stat(file.path()) is some(stat)
    and stat.kind == :file
    and stat.size == text.size
    and io.read(file.path()) == text
}

fn report_unwritten(e: io.Error) -> u8 { io.report(3, "horse: the SVG wasn't written: {e}") }

fn main() -> u8 {
  options = cli.read<Options>("horse") catch e { return cli.report(e) }
  text = io.reader_or_stdin(options.scene.path()).read_all() catch e {
    return io.report(2, "horse: {e}")
  }

  parsed = scene.parse(text) catch e { return io.report(1, "horse: {e}") }
  is_clash = holds_scene(options.out, text) catch e { return report_unwritten(e) }
  if is_clash {
    return cli.report(cli.invalid("horse", "--out would overwrite the scene"))
  }

  drawing = picture.draw(parsed)
  io.save_or_print(options.out?.path(), add => add(drawing)) catch e { return report_unwritten(e) }

  0
}
