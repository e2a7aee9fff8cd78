// The options --accept and --unaccepted.
import server/scenarios { CommandResult, run_command, write_file }
import ../main { refused, with_acceptances, with_listings }

test "an accepted break is shown with its note, and exits with 0" with scenarios {
  was = `
    module net
    fn fetch(url: Text)
    `
  now = `
    module net
    fn get(url: Text)
    `
  accepted = `
    # For 2.0

    callers fn net.fetch(Text): removed
      Use net.get.
    `
  with_acceptances(was, now, accepted, () => {
    expect run_command("--accept accepted.txt old.api new.api") == CommandResult {
      exit_code: 0,
      stdout: `
        ACCEPTED

        fn net.fetch(Text): removed
          Note: Use net.get.
          This stops working, because there's no function named net.fetch:
            fn example(text: Text) {
              net.fetch(text)
            }

        HARMLESS

        fn net.get(Text): added

        2 changes: 0 break callers, 0 break implementers, 1 is accepted, 1 is harmless.

        `,
    }
  })
}

test "a break that isn't accepted still fails the check" with scenarios {
  was = `
    module net
    fn fetch(url: Text)
    fn send(body: Text, retries: Int = 3)
    `
  now = `
    module net
    fn send(body: Text, tries: Int = 3)
    `
  accepted = "callers fn net.fetch(Text): removed\n"
  with_acceptances(was, now, accepted, () => {
    expect run_command("--accept accepted.txt old.api new.api") == CommandResult {
      exit_code: 1,
      stdout: `
        BREAKS CALLERS

        fn net.send(Text, Int): parameter retries is now named tries
          This stops working, because there's no parameter named retries:
            fn example(text: Text, int: Int) {
              net.send(text, retries: int)
            }

        ACCEPTED

        fn net.fetch(Text): removed
          This stops working, because there's no function named net.fetch:
            fn example(text: Text) {
              net.fetch(text)
            }

        2 changes: 1 breaks callers, 0 break implementers, 1 is accepted, 0 are harmless.

        `,
    }
  })
}

test "an acceptance needs the whole heading" with scenarios {
  was = "fn find(query: Text) -> Text\n"
  now = "fn find(text: Text) -> Text?\n"
  accepted = `
    callers fn find(Text): parameter query is now named text
      A clearer name.
    `
  with_acceptances(was, now, accepted, () => {
    expect run_command("--accept accepted.txt old.api new.api") == CommandResult {
      exit_code: 1,
      stdout: `
        BREAKS CALLERS

        fn find(Text): parameter query is now named text; the return type is widened from Text to Text?
          This stops working, because find(Text) returns Text?:
            fn example(text: Text) -> Text {
              return find(text)
            }
          This stops working, because there's no parameter named query:
            fn example(text: Text) {
              find(query: text)
            }

        UNUSED ACCEPTANCES

        line 1: callers fn find(Text): parameter query is now named text

        1 change: 1 breaks callers, 0 break implementers, 0 are accepted, 0 are harmless.

        `,
    }
  })
}

test "accepting callers leaves a silent break of the same change" with scenarios {
  was = "fn paint(shape: Text, color: Text = \"#000\")\n"
  now = "fn paint(name: Text, color: Text = \"#fff\")\n"
  accepted = "callers fn paint(Text, Text): parameter shape is now named name; the default of color is \"#fff\", and was \"#000\"\n"
  with_acceptances(was, now, accepted, () => {
    expect run_command("--accept accepted.txt old.api new.api") == CommandResult {
      exit_code: 1,
      stdout: `
        BREAKS CALLERS

        fn paint(Text, Text): parameter shape is now named name; the default of color is "#fff", and was "#000"
          This still compiles, but parameter color gets "#fff" in place of "#000":
            fn example(text: Text) {
              paint(text)
            }

        ACCEPTED

        fn paint(Text, Text): parameter shape is now named name; the default of color is "#fff", and was "#000"
          This stops working, because there's no parameter named shape:
            fn example(text: Text) {
              paint(shape: text)
            }

        1 change: 1 breaks callers, 0 break implementers, 0 are accepted, 0 are harmless.

        `,
    }
  })
}

test "a change is listed once as accepted, with its notes in the file's order and callers first"
    with scenarios {
  was = `
    alias Id = Int
    open type Store {
      required fn get(id: Id)
    }
    `
  now = `
    alias Id = Text
    open type Store {
      required fn get(id: Id)
    }
    `
  accepted = "implementers type Id: now stands for Text\r\n  Parse the id yourself.\r\ncallers type Id: now stands for Text  \r\n  Ids are texts now.\r\n"
  with_acceptances(was, now, accepted, () => {
    expect run_command("--accept accepted.txt old.api new.api") == CommandResult {
      exit_code: 0,
      stdout: `
        ACCEPTED

        type Id: now stands for Text
          Note: Parse the id yourself.
          Note: Ids are texts now.
          This stops working, because Int doesn't convert to Id:
            fn example(value: Int) -> Id { return value }
          This stops working, because there's no get(Int) to override:
            type Example: Store {
              override fn get(id: Int) { ... }
              # and whatever Store used to require
            }

        1 change: 0 break callers, 0 break implementers, 1 is accepted, 0 are harmless.

        `,
    }
  })
}

test "one acceptance covers the changes that read the same, but not a harmless one" with scenarios {
  was = `
    module a  fn f(x: Int)
    module b  fn f(y: Int)
    module c  fn f(z: Int)
    module d  fn f(x: Int = 1)
    `
  exports = "module all  export b.f  export c.f  export a.f  export d.f"
  with_acceptances("{was} {exports}", was, "callers fn all.f(Int): removed\n  Gone.", () => {
    expect run_command("--unaccepted old.api new.api").stdout == "callers fn all.f(Int): removed\n"
    expect run_command("--accept accepted.txt old.api new.api") == CommandResult {
      stdout: `
        ACCEPTED

        fn all.f(Int): removed
          Note: Gone.
          This stops working, because there's no function named all.f:
            fn example(int: Int) {
              all.f(y: int)
            }

        fn all.f(Int): removed
          Note: Gone.
          This stops working, because there's no function named all.f:
            fn example(int: Int) {
              all.f(z: int)
            }

        fn all.f(Int): removed
          Note: Gone.
          This stops working, because there's no function named all.f:
            fn example() {
              all.f()
            }

        HARMLESS

        fn all.f(Int): removed

        4 changes: 0 break callers, 0 break implementers, 3 are accepted, 1 is harmless.

        `,
    }
  })
}

test "an acceptance is unused if nothing has changed" with scenarios {
  was = "fn get()\n"
  now = "fn get()\n"
  accepted = `
    # From the last release
    callers fn fetch(): removed
    `
  with_acceptances(was, now, accepted, () => {
    expect run_command("--accept accepted.txt old.api new.api") == CommandResult {
      exit_code: 0,
      stdout: `
        UNUSED ACCEPTANCES

        line 2: callers fn fetch(): removed

        No changes.

        `,
    }
  })
}

test "a mistake in the acceptances is refused, with its place" with scenarios {
  (accepted, message) = each(
    (
      "callers fn fetch(): removed\neveryone fn put(): removed\n",
      "2:1: expected callers, silent or implementers",
    ),
    ("\r\ncallers \r\n", "2:1: expected a change's heading after the kind"),
    ("# For 2.0\n  Use get.\n", "2:1: expected an acceptance before this note"),
  )
  with_acceptances("fn get()", "fn get()", accepted, () => {
    expect run_command("--accept accepted.txt old.api new.api") == refused("accepted.txt:{message}")
  })
}

test "acceptances that can't be read are refused" with scenarios {
  with_listings("fn get()", "fn get()", () => {
    expect run_command("--accept gone.txt old.api new.api")
      == refused("gone.txt: no such file or folder")
  })
}

test "--unaccepted prints the acceptances that are missing" with scenarios {
  was = `
    open type Store {
      fn close()
    }
    fn scan(limit: Int = 10)
    fn wipe()
    fn zip()
    `
  now = `
    open type Store {
      fn close()
      required fn flush()
    }
    fn scan(limit: Int = 20)
    `
  accepted = `
    callers fn wipe(): removed
    callers fn gone(): removed
    `
  with_acceptances(was, now, accepted, () => {
    expect run_command("--accept accepted.txt --unaccepted old.api new.api") == CommandResult {
      exit_code: 1,
      stdout: `
        silent fn scan(Int): the default of limit is 20, and was 10
        callers fn zip(): removed
        implementers fn Store.flush(): added as a required method

        `,
    }
  })
}

test "--unaccepted needs no file, and what it prints makes one that passes" with scenarios {
  with_listings("fn f(a: Any, b: Int)", "fn f(b: Int, a: Any)", () => {
    lines = `
      callers fn f(Any, Int): the parameters are reordered
      silent fn f(Any, Int): the parameters are reordered

      `
    expect run_command("--unaccepted old.api new.api")
      == CommandResult { exit_code: 1, stdout: lines }
    expect run_command("--unaccepted old.api old.api") == CommandResult {}

    write_file("accepted.txt", lines)
    expect run_command("--accept accepted.txt --unaccepted old.api new.api") == CommandResult {}
  })
}
