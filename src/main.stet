import cli
import io
import scan
import ./acceptances { Signoff, parse_signoffs }
import ./api { Api }
import ./compare { compare }
import ./internal { public_changes }
import ./report { missing_lines, report }
import ./review { Review, accepts_all }
import ./versions { Versions }

// Compares two listings of a library's public interface, and says which changes break callers,
// which break implementers and which are harmless. Exits with 1 if any break isn't accepted.
data Options {
  old_file: cli.File,  // the listing of the last release
  new_file: cli.File,  // the listing of the next one
  accept: cli.File?,   // the breaks to accept, each as a kind and a change's heading
  unaccepted: Bool,    // print the acceptances that are missing, in place of the report
  public: Bool,        // leave out the changes that concern only internal names, such as _helper
}

Options is cli.Cli {
  old_file as "OLD", new_file as "NEW", accept as "--accept FILE"
}

data BadInput { message: Text }

const exit_breaks: u8 = 1
const exit_bad_input: u8 = 2
const exit_output_lost: u8 = 3

fn contents(file: cli.File) -> Text {
  io.read_text(file.path()) catch e { fail BadInput { message: e.unquoted() } }
}

fn load(file: cli.File) -> Api {
  text = contents(file)
  Api.read(text) catch mistake {
    place = scan.position(text, mistake.at)
    fail BadInput { message: "{file.text()}:{place.line}:{place.column}: {mistake.message}" }
  }
}

fn load_signoffs(accept: cli.File?) -> List<Signoff> {
  file = accept else return []
  text = contents(file)
  parse_signoffs(text) catch bad {
    fail BadInput { message: "{file.text()}:{bad.line_number}:1: {bad.flaw.message}" }
  }
}

fn output(review: Review, left_out: Int, options: Options) -> Text {
  if options.unaccepted { return missing_lines(review) }
  report(review, counts_accepted: options.accept is not none, left_out: left_out)
}

fn main() -> u8 {
  // If a listing or the acceptances are refused, nothing is compared.
  claim if load failed _ or load_signoffs failed _ { compare never called and result == 2 }

  // Without a file, nothing is accepted.
  claim before compare(_) {
    any cli.read<Options> returned options {
      any load_signoffs(_) returned signoffs { options.accept is not none or signoffs.size == 0 }
    }
  }

  // Unless the output is lost, it's about the comparison, and the exit code agrees with it.
  claim every cli.read<Options> returned options {
    every load_signoffs(_) returned signoffs {
      every compare(_) returned changes {
        options.public
          or result == 3
          or (io.printed() == output(Review.of(changes, signoffs), 0, options)
            and result == if accepts_all(signoffs, changes) { 0 } else { 1 })
      }
    }
  }

  // With --public, the same goes for the comparison's changes that stay.
  claim compare never called
    or public_changes called
    or every cli.read<Options> returned options { not options.public }

  claim before public_changes(sifted, among) {
    any compare(compared) returned changes {
      identical(sifted, changes) and identical(among, compared)
    }
  }

  claim every cli.read<Options> returned options {
    every load_signoffs(_) returned signoffs {
      every compare(_) returned changes {
        every public_changes(_, _) returned shown {
          result == 3
            or (io.printed()
                == output(Review.of(shown, signoffs), changes.size - shown.size, options)
              and result == if accepts_all(signoffs, shown) { 0 } else { 1 })
        }
      }
    }
  }

  options = cli.read<Options>("will-callers-break") catch e { return cli.report(e) }
  (versions, signoffs) = (
    Versions.of(load(options.old_file), load(options.new_file)),
    load_signoffs(options.accept),
  ) catch e {
    io.print_error("will-callers-break: {e.message}")
    return exit_bad_input
  }

  changes = compare(versions)
  total = changes.size
  shown = if options.public { public_changes(changes, versions) } else { changes }
  review = Review.of(shown, signoffs)
  io.write_stdout(output(review, total - shown.size, options)) catch e {
    return io.report(exit_output_lost, "will-callers-break: the report is incomplete: {e}")
  }

  if review.passes() { 0 } else { exit_breaks }
}
