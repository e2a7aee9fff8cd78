// These tests run the real main on a simulated machine.
import server/scenarios { CommandResult, run_command, start_command, write_file }

fn with_listings(old_text: Str, new_text: Str, scene: fn()) {
  scenarios.run(main, autostart: false, () => {
    write_file("old.api", old_text)
    write_file("new.api", new_text)
    scene()
  })
}

fn refused(message: Str) -> CommandResult {
  CommandResult { exit_code: 2, stderr: "will-callers-break: {message}\n" }
}

test "a listing that can't be read is refused" with scenarios {
  with_listings("fn f()", "fn f()\nfn g(a Int)", () => {
    expect run_command("old.api new.api") == refused("new.api:2:8: expected `:`")
    expect run_command("gone.api old.api") == refused("gone.api: no such file or folder")
    expect run_command("old.api").exit_code == 2
  })
}

test "a break is shown with an example, and exits with 1" with scenarios {
  with_listings(
    "type A  type B: A  type C  type D",
    "type A  type B  export m.D  module m  type D",
    () => {
      expect run_command("old.api new.api") == CommandResult {
        exit_code: 1,
        stdout: `
          BREAKS CALLERS

          type B: no longer inherits from A
            This stops working, because B doesn't convert to A:
              fn example(value: B) -> A { return value }

          type C: removed
            This stops working, because there's no type named C:
              fn example(value: C) {}

          HARMLESS

          type D: moved to m.D, and still reachable by this name

          3 changes: 2 break callers, 0 break implementers, 1 is harmless.

          `,
      }
    },
  )
}

test "harmless changes, or none, exit with 0" with scenarios {
  with_listings("type A", "type A  type B", () => {
    expect run_command("old.api old.api") == CommandResult { stdout: "No changes.\n" }
    expect run_command("old.api new.api") == CommandResult {
      stdout: `
        HARMLESS

        type B: added

        1 change: 0 break callers, 0 break implementers, 1 is harmless.

        `,
    }
  })
}

test "a report that's lost exits with 3" with scenarios {
  with_listings("", "", () => {
    process = start_command("old.api new.api")
    process.close_output()
    expect process.wait_for_exit(1m) == 3
  })
}

test "a change that breaks both callers and implementers is listed for each" with scenarios {
  was = `open type Store { required fn put(key: Text?) -> Bool }`
  with_listings(was, was.replace("Text?", "Text"), () => {
    expect run_command("old.api new.api").stdout == `
      BREAKS CALLERS

      fn Store.put(Text?): parameter key is narrowed from Text? to Text
        This stops working, because parameter key takes only Text:
          fn example(store: Store, text: Text?) {
            store.put(text)
          }

      BREAKS IMPLEMENTERS

      fn Store.put(Text?): parameter key is narrowed from Text? to Text
        This stops working, because there's no put(Text?) to override:
          type Example: Store {
            override fn put(key: Text?) -> Bool { ... }
            # and whatever Store used to require
          }

      1 change: 1 breaks callers, 1 breaks implementers, 0 are harmless.

      `
  })
}

const readme: [u8] = embed "../README.md"
const old_example: [u8] = embed "../examples/old.api"
const new_example: [u8] = embed "../examples/new.api"

// Returns what's inside one of README.md's fenced blocks.
fn readme_block(index: Int) -> Text {
  readme.utf8_lossy().split_text("```text\n").list()[index + 1].cut_text("```").0
}

test "README.md's example prints what it shows" with scenarios {
  with_listings(old_example.utf8_lossy(), new_example.utf8_lossy(), () => {
    expect run_command("old.api new.api") == CommandResult { exit_code: 1, stdout: readme_block(0) }
  })
}

test "README.md's sample of the notation is a listing" with scenarios {
  with_listings(readme_block(1), readme_block(1), () => {
    expect run_command("old.api new.api") == CommandResult { stdout: "No changes.\n" }
  })
}
