// Prints a made-up capture to time the command on.
import cli
import io
import random
import ./sessions

// Prints a made-up capture of terminal sessions.
data Options { megabytes: Size }

Options is cli.Cli { megabytes as "MEGABYTES" }

fn main() -> u8 {
  options = cli.read<Options>("record") catch e { return cli.report(e) }
  var rng = random.new(1), stretch = List<u8>(), size = 0
  while size / 1_000_000 < options.megabytes {
    stretch.clear()
    kind = sessions.any_kind(edit rng)
    sessions.add_stretch(edit rng, kind, edit stretch)
    io.write_stdout(stretch)
    size += stretch.size
  }

  0
}
