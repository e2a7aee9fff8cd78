import cli
import io
import scan
import ./api { Api }

// Compares two listings of a library's public interface, and says which changes break callers,
// which break implementers and which are harmless.
data Options {
  old_file: cli.File,  // the listing of the last release
  new_file: cli.File,  // the listing of the next one
}

Options is cli.Cli { old_file as "OLD", new_file as "NEW" }

data BadInput { message: Text }

const exit_bad_input: u8 = 2

fn load(file: cli.File) -> Api {
  text = io.read_text(file.path()) catch e { fail BadInput { message: e.unquoted() } }
  Api.read(text) catch mistake {
    place = scan.position(text, mistake.at)
    fail BadInput { message: "{file.text()}:{place.line}:{place.column}: {mistake.message}" }
  }
}

fn main() -> u8 {
  options = cli.read<Options>("will-callers-break") catch e { return cli.report(e) }
  _ = (load(options.old_file), load(options.new_file)) catch e {
    io.print_error("will-callers-break: {e.message}")
    return exit_bad_input
  }

  0
}
