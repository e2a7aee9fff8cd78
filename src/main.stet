import cli
import io
import scan
import ./api { Api }
import ./changes { Change }
import ./compare { compare }
import ./report { report }
import ./versions { Versions }

// Compares two listings of a library's public interface, and says which changes break callers,
// which break implementers and which are harmless. Exits with 1 if anything breaks.
data Options {
  old_file: cli.File,  // the listing of the last release
  new_file: cli.File,  // the listing of the next one
}

Options is cli.Cli { old_file as "OLD", new_file as "NEW" }

data BadInput { message: Text }

const exit_breaks: u8 = 1
const exit_bad_input: u8 = 2
const exit_output_lost: u8 = 3

fn load(file: cli.File) -> Api {
  text = io.read_text(file.path()) catch e { fail BadInput { message: e.unquoted() } }
  Api.read(text) catch mistake {
    place = scan.position(text, mistake.at)
    fail BadInput { message: "{file.text()}:{place.line}:{place.column}: {mistake.message}" }
  }
}

fn exit_code(changes: [Change]) -> u8 {
  claim (result == 0) == every change in changes { change.breaks.size == 0 }
  claim result == 0 or result == 1

  if changes.all(change => change.is_harmless()) { 0 } else { exit_breaks }
}

fn main() -> u8 {
  // A listing that's refused is never compared.
  claim if load failed _ { compare never called and result == 2 }

  // Unless the output is lost, it's the report of the comparison, and the exit code agrees with it.
  claim every compare(_) returned changes {
    result == 3
      or (io.printed() == report(changes)
        and (result == 0) == every change in changes { change.breaks.size == 0 })
  }

  options = cli.read<Options>("will-callers-break") catch e { return cli.report(e) }
  versions = Versions.of(load(options.old_file), load(options.new_file)) catch e {
    io.print_error("will-callers-break: {e.message}")
    return exit_bad_input
  }

  changes = compare(versions)
  io.write_stdout(report(changes)) catch e {
    return io.report(exit_output_lost, "will-callers-break: the report is incomplete: {e}")
  }

  exit_code(changes)
}
