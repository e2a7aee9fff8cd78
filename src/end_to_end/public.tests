// The option --public.
import server/scenarios { CommandResult, run_command }
import ../main { refused, with_acceptances, with_listings }

test "--public leaves out an internal function, and counts it" with scenarios {
  was = `
    fn fetch(url: Text)
    fn _helper(n: Int)
    `
  now = `
    fn fetch(url: Text)
    fn post(url: Text)
    `
  with_listings(was, now, () => {
    expect run_command("--public old.api new.api") == CommandResult {
      stdout: `
        HARMLESS

        fn post(Text): added

        1 change: 0 break callers, 0 break implementers, 1 is harmless. 1 internal change is left out.

        `,
    }
  })
}

test "without --public, an internal function counts like any other" with scenarios {
  was = `
    fn fetch(url: Text)
    fn _helper(n: Int)
    `
  now = `
    fn fetch(url: Text)
    fn post(url: Text)
    `
  with_listings(was, now, () => {
    expect run_command("old.api new.api") == CommandResult {
      exit_code: 1,
      stdout: `
        BREAKS CALLERS

        fn _helper(Int): removed
          This stops working, because there's no function named _helper:
            fn example(int: Int) {
              _helper(int)
            }

        HARMLESS

        fn post(Text): added

        2 changes: 1 breaks callers, 0 break implementers, 1 is harmless.

        `,
    }
  })
}

test "--public leaves out an internal module's changes, whether or not they break" with scenarios {
  was = `
    module net
    fn get(url: Text)
    module net._impl
    open type Pool
    fn retry(times: Int = 3)
    `
  now = `
    module net
    fn get(url: Text)
    module net._impl
    open type Pool { required fn drain() }
    fn retry(times: Int = 5)
    fn wait()
    `
  with_listings(was, now, () => {
    expect run_command("--public old.api new.api")
      == CommandResult { stdout: "No changes. 3 internal changes are left out.\n" }
  })
}

test "--public adds no sentence if nothing is left out" with scenarios {
  with_listings("fn _log()  fn get()", "fn _log()", () => {
    expect run_command("--public old.api new.api") == run_command("old.api new.api")
    expect run_command("--public old.api old.api") == CommandResult { stdout: "No changes.\n" }
  })
}

test "making a public function internal still removes it" with scenarios {
  was = `
    fn read_all()
    `
  now = `
    fn _read_all()
    `
  with_listings(was, now, () => {
    expect run_command("--public old.api new.api") == CommandResult {
      exit_code: 1,
      stdout: `
        BREAKS CALLERS

        fn read_all(): removed
          This stops working, because there's no function named read_all:
            fn example() {
              read_all()
            }

        1 change: 1 breaks callers, 0 break implementers, 0 are harmless. 1 internal change is left out.

        `,
    }
  })
}

test "a method can be internal, but a parameter can't" with scenarios {
  was = `
    type Shape {
      fn _cache()
      fn grow(_by: Int)
    }
    `
  now = `
    type Shape {
      fn grow(_step: Int)
    }
    `
  with_listings(was, now, () => {
    expect run_command("--public old.api new.api") == CommandResult {
      exit_code: 1,
      stdout: `
        BREAKS CALLERS

        fn Shape.grow(Int): parameter _by is now named _step
          This stops working, because there's no parameter named _by:
            fn example(shape: Shape, int: Int) {
              shape.grow(_by: int)
            }

        1 change: 1 breaks callers, 0 break implementers, 0 are harmless. 1 internal change is left out.

        `,
    }
  })
}

test "an internal break stays if it reaches public callers or implementers" with scenarios {
  was = `
    alias _Id = Int
    fn get(id: _Id)
    open type Shape
    fn _log()
    `
  now = `
    alias _Id = Text
    fn get(id: _Id)
    open type Shape { required fn _hook() }
    `
  with_listings(was, now, () => {
    expect run_command("--public old.api new.api") == CommandResult {
      exit_code: 1,
      stdout: `
        BREAKS CALLERS

        type _Id: now stands for Text
          This stops working, because Int doesn't convert to _Id:
            fn example(value: Int) -> _Id { return value }

        BREAKS IMPLEMENTERS

        fn Shape._hook(): added as a required method
          This stops working, because it doesn't implement Shape._hook():
            type Example: Shape {
              # just whatever Shape used to require
            }

        2 changes: 1 breaks callers, 1 breaks implementers, 0 are harmless. 1 internal change is left out.

        `,
    }
  })
}

test "an acceptance of a change that's left out is unused" with scenarios {
  was = `
    fn _log()
    fn _trace()
    fn close()
    fn get()
    `
  now = `
    fn get()
    `
  accepted = `
    callers fn _log(): removed
    callers fn close(): removed
    `
  with_acceptances(was, now, accepted, () => {
    expect run_command("--public --accept accepted.txt old.api new.api") == CommandResult {
      stdout: `
        ACCEPTED

        fn close(): removed
          This stops working, because there's no function named close:
            fn example() {
              close()
            }

        UNUSED ACCEPTANCES

        line 1: callers fn _log(): removed

        1 change: 0 break callers, 0 break implementers, 1 is accepted, 0 are harmless. 2 internal changes are left out.

        `,
    }
  })
}

test "--unaccepted prints no line for a change that's left out" with scenarios {
  was = `
    type _Scratch
    fn _log()
    fn close()
    fn get()
    `
  now = `
    fn get()
    `
  with_listings(was, now, () => {
    expect run_command("--public --unaccepted old.api new.api")
      == CommandResult { exit_code: 1, stdout: "callers fn close(): removed\n" }
  })
}

test "with --public, a mistake in an internal declaration is still refused" with scenarios {
  was = `
    fn get()
    `
  now = `
    fn get()
    fn _log(level: Level)
    `
  with_listings(was, now, () => {
    expect run_command("--public old.api new.api")
      == refused("new.api:2:1: there's no type named Level")
  })
}

test "--help describes --public" with scenarios {
  with_listings("", "", () => {
    line = run_command("--help").stdout.lines().first_where(each => each.contains("--public"))
    expect line is some(text) and text.contains("internal names")
  })
}
