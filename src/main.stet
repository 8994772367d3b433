import cli
import io
import ./picture
import ./scene

// Animates a horse that changes gait as its speed changes, as an SVG file.
data Options {
  scene: cli.FileOrDash,  // the body, gaits and speeds in JSON, or - for standard input
  out: cli.File?,         // save the SVG here, and don't print it
}

Options is cli.Cli { scene as "SCENE", out as "-o --out FILE" }

fn would_overwrite_scene(options: Options) -> Bool {
  options.scene.path() is some(scene)
    and options.out is some(out)
    and io.is_same_file(scene, out.path())
}

fn main() -> u8 {
  options = cli.read<Options>("horse") catch e { return cli.report(e) }
  is_clash = would_overwrite_scene(options) catch e { return io.report(2, "horse: {e}") }
  if is_clash {
    return cli.report(cli.invalid("horse", "--out would overwrite the scene"))
  }

  text = io.reader_or_stdin(options.scene.path()).read_all() catch e {
    return io.report(2, "horse: {e}")
  }

  parsed = scene.parse(text) catch e { return io.report(1, "horse: {e}") }
  drawing = picture.draw(parsed)
  io.save_or_print(options.out?.path(), add => add(drawing)) catch e {
    return io.report(3, "horse: the SVG wasn't written: {e}")
  }

  0
}
