// These tests run the real main on a simulated machine. Those here are for its input, its output
// and its exit codes, and end_to_end/ has a file for each other topic.
import server/scenarios { CommandResult, run_command, start_command, write_file }

pub fn with_listings(old_text: Str, new_text: Str, scene: fn()) {
  scenarios.run(main, autostart: false, () => {
    write_file("old.api", old_text)
    write_file("new.api", new_text)
    scene()
  })
}

pub fn with_acceptances(old_text: Str, new_text: Str, accepted: Str, scene: fn()) {
  with_listings(old_text, new_text, () => {
    write_file("accepted.txt", accepted)
    scene()
  })
}

pub fn refused(message: Str) -> CommandResult {
  CommandResult { exit_code: 2, stderr: "will-callers-break: {message}\n" }
}

test "harmless changes, or none, exit with 0" with scenarios {
  with_listings("type A", "type A  type B", () => {
    expect run_command("old.api old.api") == CommandResult { stdout: "No changes.\n" }
    expect run_command("old.api new.api") == CommandResult {
      stdout: `
        HARMLESS

        type B: added

        1 change: 0 break callers, 0 break implementers, 1 is harmless.

        `,
    }
  })
}

test "a break is shown with an example, and exits with 1" with scenarios {
  with_listings(
    "type A  type B: A  type C  type D",
    "type A  type B  export m.D  module m  type D",
    () => {
      expect run_command("old.api new.api") == CommandResult {
        exit_code: 1,
        stdout: `
          BREAKS CALLERS

          type B: no longer inherits from A
            This stops working, because B doesn't convert to A:
              fn example(value: B) -> A { return value }

          type C: removed
            This stops working, because there's no type named C:
              fn example(value: C) {}

          HARMLESS

          type D: moved to m.D, and still reachable by this name

          3 changes: 2 break callers, 0 break implementers, 1 is harmless.

          `,
      }
    },
  )
}

test "a change that breaks both callers and implementers is listed for each" with scenarios {
  was = `open type Store { required fn put(key: Text?) -> Bool }`
  with_listings(was, was.replace("Text?", "Text"), () => {
    expect run_command("old.api new.api").stdout == `
      BREAKS CALLERS

      fn Store.put(Text?): parameter key is narrowed from Text? to Text
        This stops working, because parameter key takes only Text:
          fn example(store: Store, text: Text?) {
            store.put(text)
          }

      BREAKS IMPLEMENTERS

      fn Store.put(Text?): parameter key is narrowed from Text? to Text
        This stops working, because there's no put(Text?) to override:
          type Example: Store {
            override fn put(key: Text?) -> Bool { ... }
            # and whatever Store used to require
          }

      1 change: 1 breaks callers, 1 breaks implementers, 0 are harmless.

      `
  })
}

test "a listing that can't be read is refused" with scenarios {
  with_listings("fn f()", "fn f()\nfn g(a Int)", () => {
    expect run_command("old.api new.api") == refused("new.api:2:8: expected `:`")
    expect run_command("gone.api old.api") == refused("gone.api: no such file or folder")
    expect run_command("old.api").exit_code == 2
  })
}

test "a mistake in the names is refused, with the place of its declaration" with scenarios {
  (mistake, message) = each(
    ("fn g(a: Gone)", "2:3: there's no type named Gone"),
    (`type B { fn g() -> Gone }`, "2:12: there's no type named Gone"),
    ("alias A = Int", "2:3: A is declared twice"),
    ("fn f()", "2:3: f is declared twice with the same parameter types"),
    ("export gone", "2:3: gone doesn't lead to any declaration"),
    ("export gone.*", "2:3: there's no module named gone"),
    ("export Int as A", "2:3: A would stand for both A and Int"),
    ("alias B = [B]", "2:3: B is an alias of itself: B -> B"),
    ("type B: B", "2:3: B inherits from itself: B -> B"),
  )
  with_listings("type A  fn f()\n  {mistake}", "", () => {
    expect run_command("old.api new.api") == refused("old.api:{message}")
    expect run_command("new.api old.api") == refused("old.api:{message}")
  })
}

test "a report that's lost exits with 3" with scenarios {
  with_listings("", "", () => {
    process = start_command("old.api new.api")
    process.close_output()
    expect process.wait_for_exit(1m) == 3
  })
}
