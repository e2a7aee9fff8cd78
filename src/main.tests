// These tests run the real main on a simulated machine.
import server/scenarios { CommandResult, run_command, start_command, write_file }

fn with_listings(old_text: Str, new_text: Str, scene: fn()) {
  scenarios.run(main, autostart: false, () => {
    write_file("old.api", old_text)
    write_file("new.api", new_text)
    scene()
  })
}

fn refused(message: Str) -> CommandResult {
  CommandResult { exit_code: 2, stderr: "will-callers-break: {message}\n" }
}

test "a listing that can't be read is refused" with scenarios {
  with_listings("fn f()", "fn f()\nfn g(a Int)", () => {
    expect run_command("old.api new.api") == refused("new.api:2:8: expected `:`")
    expect run_command("gone.api old.api") == refused("gone.api: no such file or folder")
    expect run_command("old.api").exit_code == 2
  })
}

test "a mistake in the names is refused, with the place of its declaration" with scenarios {
  (mistake, message) = each(
    ("fn g(a: Gone)", "2:3: there's no type named Gone"),
    (`type B { fn g() -> Gone }`, "2:12: there's no type named Gone"),
    ("alias A = Int", "2:3: A is declared twice"),
    ("fn f()", "2:3: f is declared twice with the same parameter types"),
    ("export gone", "2:3: gone doesn't lead to any declaration"),
    ("export gone.*", "2:3: there's no module named gone"),
    ("export Int as A", "2:3: A would stand for both A and Int"),
    ("alias B = [B]", "2:3: B is an alias of itself: B -> B"),
    ("type B: B", "2:3: B inherits from itself: B -> B"),
  )
  with_listings("type A  fn f()\n  {mistake}", "", () => {
    expect run_command("old.api new.api") == refused("old.api:{message}")
    expect run_command("new.api old.api") == refused("old.api:{message}")
  })
}

test "a break is shown with an example, and exits with 1" with scenarios {
  with_listings(
    "type A  type B: A  type C  type D",
    "type A  type B  export m.D  module m  type D",
    () => {
      expect run_command("old.api new.api") == CommandResult {
        exit_code: 1,
        stdout: `
          BREAKS CALLERS

          type B: no longer inherits from A
            This stops working, because B doesn't convert to A:
              fn example(value: B) -> A { return value }

          type C: removed
            This stops working, because there's no type named C:
              fn example(value: C) {}

          HARMLESS

          type D: moved to m.D, and still reachable by this name

          3 changes: 2 break callers, 0 break implementers, 1 is harmless.

          `,
      }
    },
  )
}

test "harmless changes, or none, exit with 0" with scenarios {
  with_listings("type A", "type A  type B", () => {
    expect run_command("old.api old.api") == CommandResult { stdout: "No changes.\n" }
    expect run_command("old.api new.api") == CommandResult {
      stdout: `
        HARMLESS

        type B: added

        1 change: 0 break callers, 0 break implementers, 1 is harmless.

        `,
    }
  })
}

test "a report that's lost exits with 3" with scenarios {
  with_listings("", "", () => {
    process = start_command("old.api new.api")
    process.close_output()
    expect process.wait_for_exit(1m) == 3
  })
}

test "a change that breaks both callers and implementers is listed for each" with scenarios {
  was = `open type Store { required fn put(key: Text?) -> Bool }`
  with_listings(was, was.replace("Text?", "Text"), () => {
    expect run_command("old.api new.api").stdout == `
      BREAKS CALLERS

      fn Store.put(Text?): parameter key is narrowed from Text? to Text
        This stops working, because parameter key takes only Text:
          fn example(store: Store, text: Text?) {
            store.put(text)
          }

      BREAKS IMPLEMENTERS

      fn Store.put(Text?): parameter key is narrowed from Text? to Text
        This stops working, because there's no put(Text?) to override:
          type Example: Store {
            override fn put(key: Text?) -> Bool { ... }
            # and whatever Store used to require
          }

      1 change: 1 breaks callers, 1 breaks implementers, 0 are harmless.

      `
  })
}

test "a changed default breaks callers, though its parameter has no name" with scenarios {
  was = `type Stack { fn pop(_: Int = -1) -> Int }`
  with_listings(was, `type Stack { fn pop(_: Int = 0) -> Int }`, () => {
    expect run_command("old.api new.api") == CommandResult {
      exit_code: 1,
      stdout: `
        BREAKS CALLERS

        fn Stack.pop(Int): the default of parameter 1 is 0, and was -1
          This still compiles, but parameter 1 gets 0 in place of -1:
            fn example(stack: Stack) {
              stack.pop()
            }

        1 change: 1 breaks callers, 0 break implementers, 0 are harmless.

        `,
    }
  })
}

test "a parameter that gains a name with its new default goes by its old number" with scenarios {
  was = "fn round(_: Float, _: Int = 0) -> Float"
  with_listings(was, "fn round(_: Float, digits: Int = 3) -> Float", () => {
    expect run_command("old.api new.api") == CommandResult {
      exit_code: 1,
      stdout: `
        BREAKS CALLERS

        fn round(Float, Int): parameter 2 is now named digits; the default of parameter 2 is 3, and was 0
          This still compiles, but parameter 2 gets 3 in place of 0:
            fn example(float: Float) {
              round(float)
            }

        1 change: 1 breaks callers, 0 break implementers, 0 are harmless.

        `,
    }
  })
}

test "a parameter that gains a name, and keeps its default, is harmless" with scenarios {
  was = "fn round(_: Float, _: Int = 0) -> Float"
  with_listings(was, "fn round(_: Float, digits: Int = 0) -> Float", () => {
    expect run_command("old.api new.api") == CommandResult {
      exit_code: 0,
      stdout: `
        HARMLESS

        fn round(Float, Int): parameter 2 is now named digits

        1 change: 0 break callers, 0 break implementers, 1 is harmless.

        `,
    }
  })
}

test "a call with labels may rely on the default of an unnamed parameter" with scenarios {
  was = "fn send(_: Int = 30, to: Text)"
  with_listings(was, "fn send(_: Int = 60, to: Text)", () => {
    expect run_command("old.api new.api") == CommandResult {
      exit_code: 1,
      stdout: `
        BREAKS CALLERS

        fn send(Int, Text): the default of parameter 1 is 60, and was 30
          This still compiles, but parameter 1 gets 60 in place of 30:
            fn example(text: Text) {
              send(to: text)
            }

        1 change: 1 breaks callers, 0 break implementers, 0 are harmless.

        `,
    }
  })
}

test "an unnamed parameter's default is followed through a move" with scenarios {
  was = "module net\nfn wait(_: Int = 30)"
  with_listings(was, "module core\nfn wait(_: Int = 60)\nmodule net\nexport core.wait", () => {
    expect run_command("old.api new.api") == CommandResult {
      exit_code: 1,
      stdout: `
        BREAKS CALLERS

        fn net.wait(Int): moved to core.wait, and still reachable by this name; the default of parameter 1 is 60, and was 30
          This still compiles, but parameter 1 gets 60 in place of 30:
            fn example() {
              net.wait()
            }

        1 change: 1 breaks callers, 0 break implementers, 0 are harmless.

        `,
    }
  })
}

test "a changed default is harmless if no call relied on it" with scenarios {
  was = "fn wait()\nfn wait(_: Int = 30)"
  with_listings(was, "fn wait()\nfn wait(_: Int = 60)", () => {
    expect run_command("old.api new.api") == CommandResult {
      exit_code: 0,
      stdout: `
        HARMLESS

        fn wait(Int): the default of parameter 1 is 60, and was 30

        1 change: 0 break callers, 0 break implementers, 1 is harmless.

        `,
    }
  })
}

test "a name that now runs another function breaks callers" with scenarios {
  was = `
    module hash
    fn sha256(data: Text) -> Text
    fn md5(data: Text) -> Text
    module easy
    export hash.sha256 as digest
    `
  now = `
    module hash
    fn sha256(data: Text) -> Text
    fn md5(data: Text) -> Text
    module easy
    export hash.md5 as digest
    `
  with_listings(was, now, () => {
    expect run_command("old.api new.api") == CommandResult {
      exit_code: 1,
      stdout: `
        BREAKS CALLERS

        fn easy.digest(Text): now leads to hash.md5 in place of hash.sha256
          This still compiles, but it calls hash.md5 in place of hash.sha256:
            fn example(text: Text) {
              easy.digest(text)
            }

        1 change: 1 breaks callers, 0 break implementers, 0 are harmless.

        `,
    }
  })
}

test "so does a wildcard that's pointed at a new function, which is listed as added"
    with scenarios {
  was = `
    module v1
    fn get(id: Int)
    module api
    export v1.*
    `
  now = `
    module v1
    fn get(id: Int)
    module v2
    fn get(id: Int)
    module api
    export v2.*
    `
  with_listings(was, now, () => {
    expect run_command("old.api new.api") == CommandResult {
      exit_code: 1,
      stdout: `
        BREAKS CALLERS

        fn api.get(Int): now leads to v2.get in place of v1.get
          This still compiles, but it calls v2.get in place of v1.get:
            fn example(int: Int) {
              api.get(int)
            }

        HARMLESS

        fn v2.get(Int): added

        2 changes: 1 breaks callers, 0 break implementers, 1 is harmless.

        `,
    }
  })
}

test "a re-export that follows its function to a new name is harmless" with scenarios {
  was = `
    module hash
    fn sha(data: Text) -> Text
    module easy
    export hash.sha as digest
    `
  now = `
    module hash
    fn sha256(data: Text) -> Text
    export hash.sha256 as sha
    module easy
    export hash.sha256 as digest
    `
  with_listings(was, now, () => {
    expect run_command("old.api new.api") == CommandResult {
      exit_code: 0,
      stdout: `
        HARMLESS

        fn hash.sha(Text) (also easy.digest): moved to hash.sha256, and still reachable by this name

        1 change: 0 break callers, 0 break implementers, 1 is harmless.

        `,
    }
  })
}

test "a redefined alias breaks an implementer that spelled it out" with scenarios {
  was = `
    alias Id = Int
    alias Key = Float
    open type Store {
      required fn get(id: Id) -> Text
      final fn has(key: Key) -> Bool
    }
    `
  now = `
    alias Id = Text
    alias Key = Text
    open type Store {
      required fn get(id: Id) -> Text
      final fn has(key: Key) -> Bool
    }
    `
  with_listings(was, now, () => {
    expect run_command("old.api new.api") == CommandResult {
      exit_code: 1,
      stdout: `
        BREAKS CALLERS

        type Id: now stands for Text
          This stops working, because Int doesn't convert to Id:
            fn example(value: Int) -> Id { return value }

        type Key: now stands for Text
          This stops working, because Float doesn't convert to Key:
            fn example(value: Float) -> Key { return value }

        BREAKS IMPLEMENTERS

        type Id: now stands for Text
          This stops working, because there's no get(Int) to override:
            type Example: Store {
              override fn get(id: Int) -> Text { ... }
              # and whatever Store used to require
            }

        2 changes: 2 break callers, 1 breaks implementers, 0 are harmless.

        `,
    }
  })
}

test "a lost parent breaks an implementer that returned its heir" with scenarios {
  was = `
    type Shape
    type Circle: Shape
    open type Maker { required fn make() -> Shape }
    `
  now = `
    type Shape
    type Circle
    open type Maker { required fn make() -> Shape }
    `
  with_listings(was, now, () => {
    expect run_command("old.api new.api") == CommandResult {
      exit_code: 1,
      stdout: `
        BREAKS CALLERS

        type Circle: no longer inherits from Shape
          This stops working, because Circle doesn't convert to Shape:
            fn example(value: Circle) -> Shape { return value }

        BREAKS IMPLEMENTERS

        type Circle: no longer inherits from Shape
          This stops working, because Maker.make() has to return Shape:
            type Example: Maker {
              override fn make() -> Circle { ... }
              # and whatever Maker used to require
            }

        1 change: 1 breaks callers, 1 breaks implementers, 0 are harmless.

        `,
    }
  })
}

test "another spelling of the same number is no change" with scenarios {
  was = `
    alias Ratio = Float
    fn scale(by: Ratio? = 1.0, gap: Float = 0.50, tag: Any = -2.0)
    `
  now = `
    alias Ratio = Float
    fn scale(by: Ratio? = 1, gap: Float = 0.5, tag: Any = -2.00)
    `
  with_listings(was, now, () => {
    expect run_command("old.api new.api") == CommandResult { stdout: "No changes.\n" }
  })
}

test "another number is another default, and so is a point that only a Float may gain"
    with scenarios {
  was = `
    fn pad(by: Float = 10)
    fn seed(n: Int = 9007199254740992)
    fn show(x: Any = 1)
    `
  now = `
    fn pad(by: Float = 100)
    fn seed(n: Int = 9007199254740993)
    fn show(x: Any = 1.0)
    `
  with_listings(was, now, () => {
    expect run_command("old.api new.api") == CommandResult {
      exit_code: 1,
      stdout: `
        BREAKS CALLERS

        fn pad(Float): the default of by is 100, and was 10
          This still compiles, but parameter by gets 100 in place of 10:
            fn example() {
              pad()
            }

        fn seed(Int): the default of n is 9007199254740993, and was 9007199254740992
          This still compiles, but parameter n gets 9007199254740993 in place of 9007199254740992:
            fn example() {
              seed()
            }

        fn show(Any): the default of x is 1.0, and was 1
          This still compiles, but parameter x gets 1.0 in place of 1:
            fn example() {
              show()
            }

        3 changes: 3 break callers, 0 break implementers, 0 are harmless.

        `,
    }
  })
}

test "each type in a chain is listed once for losing its parent" with scenarios {
  was = `
    type A
    type B: A
    type C: B
    type D: C
    `
  now = `
    type A
    type B
    type C
    type D
    `
  with_listings(was, now, () => {
    expect run_command("old.api new.api") == CommandResult {
      exit_code: 1,
      stdout: `
        BREAKS CALLERS

        type B: no longer inherits from A
          This stops working, because B doesn't convert to A:
            fn example(value: B) -> A { return value }

        type C: no longer inherits from B
          This stops working, because C doesn't convert to B:
            fn example(value: C) -> B { return value }

        type D: no longer inherits from C
          This stops working, because D doesn't convert to C:
            fn example(value: D) -> C { return value }

        3 changes: 3 break callers, 0 break implementers, 0 are harmless.

        `,
    }
  })
}

test "an ancestor that's left out counts for the lost parent that led to it" with scenarios {
  was = `
    type Shape
    type Round: Shape
    type Circle: Round
    open type Maker { required fn make() -> Shape }
    `
  now = `
    type Shape
    type Round: Shape
    type Circle
    open type Maker { required fn make() -> Shape }
    `
  with_listings(was, now, () => {
    expect run_command("old.api new.api") == CommandResult {
      exit_code: 1,
      stdout: `
        BREAKS CALLERS

        type Circle: no longer inherits from Round
          This stops working, because Circle doesn't convert to Round:
            fn example(value: Circle) -> Round { return value }

        BREAKS IMPLEMENTERS

        type Circle: no longer inherits from Round
          This stops working, because Maker.make() has to return Shape:
            type Example: Maker {
              override fn make() -> Circle { ... }
              # and whatever Maker used to require
            }

        1 change: 1 breaks callers, 1 breaks implementers, 0 are harmless.

        `,
    }
  })
}

fn with_acceptances(old_text: Str, new_text: Str, accepted: Str, scene: fn()) {
  with_listings(old_text, new_text, () => {
    write_file("accepted.txt", accepted)
    scene()
  })
}

test "an accepted break is shown with its note, and exits with 0" with scenarios {
  was = `
    module net
    fn fetch(url: Text)
    `
  now = `
    module net
    fn get(url: Text)
    `
  accepted = `
    # For 2.0

    callers fn net.fetch(Text): removed
      Use net.get.
    `
  with_acceptances(was, now, accepted, () => {
    expect run_command("--accept accepted.txt old.api new.api") == CommandResult {
      exit_code: 0,
      stdout: `
        ACCEPTED

        fn net.fetch(Text): removed
          Note: Use net.get.
          This stops working, because there's no function named net.fetch:
            fn example(text: Text) {
              net.fetch(text)
            }

        HARMLESS

        fn net.get(Text): added

        2 changes: 0 break callers, 0 break implementers, 1 is accepted, 1 is harmless.

        `,
    }
  })
}

test "a break that isn't accepted still fails the check" with scenarios {
  was = `
    module net
    fn fetch(url: Text)
    fn send(body: Text, retries: Int = 3)
    `
  now = `
    module net
    fn send(body: Text, tries: Int = 3)
    `
  accepted = "callers fn net.fetch(Text): removed\n"
  with_acceptances(was, now, accepted, () => {
    expect run_command("--accept accepted.txt old.api new.api") == CommandResult {
      exit_code: 1,
      stdout: `
        BREAKS CALLERS

        fn net.send(Text, Int): parameter retries is now named tries
          This stops working, because there's no parameter named retries:
            fn example(text: Text, int: Int) {
              net.send(text, retries: int)
            }

        ACCEPTED

        fn net.fetch(Text): removed
          This stops working, because there's no function named net.fetch:
            fn example(text: Text) {
              net.fetch(text)
            }

        2 changes: 1 breaks callers, 0 break implementers, 1 is accepted, 0 are harmless.

        `,
    }
  })
}

test "an acceptance needs the whole heading" with scenarios {
  was = "fn find(query: Text) -> Text\n"
  now = "fn find(text: Text) -> Text?\n"
  accepted = `
    callers fn find(Text): parameter query is now named text
      A clearer name.
    `
  with_acceptances(was, now, accepted, () => {
    expect run_command("--accept accepted.txt old.api new.api") == CommandResult {
      exit_code: 1,
      stdout: `
        BREAKS CALLERS

        fn find(Text): parameter query is now named text; the return type is widened from Text to Text?
          This stops working, because find(Text) returns Text?:
            fn example(text: Text) -> Text {
              return find(text)
            }
          This stops working, because there's no parameter named query:
            fn example(text: Text) {
              find(query: text)
            }

        UNUSED ACCEPTANCES

        line 1: callers fn find(Text): parameter query is now named text

        1 change: 1 breaks callers, 0 break implementers, 0 are accepted, 0 are harmless.

        `,
    }
  })
}

test "accepting callers leaves a silent break of the same change" with scenarios {
  was = "fn paint(shape: Text, color: Text = \"#000\")\n"
  now = "fn paint(name: Text, color: Text = \"#fff\")\n"
  accepted = "callers fn paint(Text, Text): parameter shape is now named name; the default of color is \"#fff\", and was \"#000\"\n"
  with_acceptances(was, now, accepted, () => {
    expect run_command("--accept accepted.txt old.api new.api") == CommandResult {
      exit_code: 1,
      stdout: `
        BREAKS CALLERS

        fn paint(Text, Text): parameter shape is now named name; the default of color is "#fff", and was "#000"
          This still compiles, but parameter color gets "#fff" in place of "#000":
            fn example(text: Text) {
              paint(text)
            }

        ACCEPTED

        fn paint(Text, Text): parameter shape is now named name; the default of color is "#fff", and was "#000"
          This stops working, because there's no parameter named shape:
            fn example(text: Text) {
              paint(shape: text)
            }

        1 change: 1 breaks callers, 0 break implementers, 0 are accepted, 0 are harmless.

        `,
    }
  })
}

test "a change is listed once as accepted, with its notes in the file's order and callers first"
    with scenarios {
  was = `
    alias Id = Int
    open type Store {
      required fn get(id: Id)
    }
    `
  now = `
    alias Id = Text
    open type Store {
      required fn get(id: Id)
    }
    `
  accepted = "implementers type Id: now stands for Text\r\n  Parse the id yourself.\r\ncallers type Id: now stands for Text  \r\n  Ids are texts now.\r\n"
  with_acceptances(was, now, accepted, () => {
    expect run_command("--accept accepted.txt old.api new.api") == CommandResult {
      exit_code: 0,
      stdout: `
        ACCEPTED

        type Id: now stands for Text
          Note: Parse the id yourself.
          Note: Ids are texts now.
          This stops working, because Int doesn't convert to Id:
            fn example(value: Int) -> Id { return value }
          This stops working, because there's no get(Int) to override:
            type Example: Store {
              override fn get(id: Int) { ... }
              # and whatever Store used to require
            }

        1 change: 0 break callers, 0 break implementers, 1 is accepted, 0 are harmless.

        `,
    }
  })
}

test "an acceptance is unused if nothing has changed" with scenarios {
  was = "fn get()\n"
  now = "fn get()\n"
  accepted = `
    # From the last release
    callers fn fetch(): removed
    `
  with_acceptances(was, now, accepted, () => {
    expect run_command("--accept accepted.txt old.api new.api") == CommandResult {
      exit_code: 0,
      stdout: `
        UNUSED ACCEPTANCES

        line 2: callers fn fetch(): removed

        No changes.

        `,
    }
  })
}

test "a mistake in the acceptances is refused, with its place" with scenarios {
  (accepted, message) = each(
    (
      "callers fn fetch(): removed\neveryone fn put(): removed\n",
      "2:1: expected callers, silent or implementers",
    ),
    ("\r\ncallers \r\n", "2:1: expected a change's heading after the kind"),
    ("# For 2.0\n  Use get.\n", "2:1: expected an acceptance before this note"),
  )
  with_acceptances("fn get()", "fn get()", accepted, () => {
    expect run_command("--accept accepted.txt old.api new.api") == refused("accepted.txt:{message}")
  })
}

test "acceptances that can't be read are refused" with scenarios {
  with_listings("fn get()", "fn get()", () => {
    expect run_command("--accept gone.txt old.api new.api")
      == refused("gone.txt: no such file or folder")
  })
}

test "--unaccepted prints the acceptances that are missing" with scenarios {
  was = `
    open type Store {
      fn close()
    }
    fn scan(limit: Int = 10)
    fn wipe()
    fn zip()
    `
  now = `
    open type Store {
      fn close()
      required fn flush()
    }
    fn scan(limit: Int = 20)
    `
  accepted = `
    callers fn wipe(): removed
    callers fn gone(): removed
    `
  with_acceptances(was, now, accepted, () => {
    expect run_command("--accept accepted.txt --unaccepted old.api new.api") == CommandResult {
      exit_code: 1,
      stdout: `
        silent fn scan(Int): the default of limit is 20, and was 10
        callers fn zip(): removed
        implementers fn Store.flush(): added as a required method

        `,
    }
  })
}

test "--unaccepted needs no file, and what it prints makes one that passes" with scenarios {
  with_listings("fn f(a: Any, b: Int)", "fn f(b: Int, a: Any)", () => {
    lines = `
      callers fn f(Any, Int): the parameters are reordered
      silent fn f(Any, Int): the parameters are reordered

      `
    expect run_command("--unaccepted old.api new.api")
      == CommandResult { exit_code: 1, stdout: lines }
    expect run_command("--unaccepted old.api old.api") == CommandResult {}

    write_file("accepted.txt", lines)
    expect run_command("--accept accepted.txt --unaccepted old.api new.api") == CommandResult {}
  })
}

test "one acceptance covers the changes that read the same, but not a harmless one" with scenarios {
  was = `
    module a  fn f(x: Int)
    module b  fn f(y: Int)
    module c  fn f(z: Int)
    module d  fn f(x: Int = 1)
    `
  exports = "module all  export b.f  export c.f  export a.f  export d.f"
  with_acceptances("{was} {exports}", was, "callers fn all.f(Int): removed\n  Gone.", () => {
    expect run_command("--unaccepted old.api new.api").stdout == "callers fn all.f(Int): removed\n"
    expect run_command("--accept accepted.txt old.api new.api") == CommandResult {
      stdout: `
        ACCEPTED

        fn all.f(Int): removed
          Note: Gone.
          This stops working, because there's no function named all.f:
            fn example(int: Int) {
              all.f(y: int)
            }

        fn all.f(Int): removed
          Note: Gone.
          This stops working, because there's no function named all.f:
            fn example(int: Int) {
              all.f(z: int)
            }

        fn all.f(Int): removed
          Note: Gone.
          This stops working, because there's no function named all.f:
            fn example() {
              all.f()
            }

        HARMLESS

        fn all.f(Int): removed

        4 changes: 0 break callers, 0 break implementers, 3 are accepted, 1 is harmless.

        `,
    }
  })
}

test "--public leaves out an internal function, and counts it" with scenarios {
  was = `
    fn fetch(url: Text)
    fn _helper(n: Int)
    `
  now = `
    fn fetch(url: Text)
    fn post(url: Text)
    `
  with_listings(was, now, () => {
    expect run_command("--public old.api new.api") == CommandResult {
      stdout: `
        HARMLESS

        fn post(Text): added

        1 change: 0 break callers, 0 break implementers, 1 is harmless. 1 internal change is left out.

        `,
    }
  })
}

test "without --public, an internal function counts like any other" with scenarios {
  was = `
    fn fetch(url: Text)
    fn _helper(n: Int)
    `
  now = `
    fn fetch(url: Text)
    fn post(url: Text)
    `
  with_listings(was, now, () => {
    expect run_command("old.api new.api") == CommandResult {
      exit_code: 1,
      stdout: `
        BREAKS CALLERS

        fn _helper(Int): removed
          This stops working, because there's no function named _helper:
            fn example(int: Int) {
              _helper(int)
            }

        HARMLESS

        fn post(Text): added

        2 changes: 1 breaks callers, 0 break implementers, 1 is harmless.

        `,
    }
  })
}

test "--public leaves out an internal module's changes, whether or not they break" with scenarios {
  was = `
    module net
    fn get(url: Text)
    module net._impl
    open type Pool
    fn retry(times: Int = 3)
    `
  now = `
    module net
    fn get(url: Text)
    module net._impl
    open type Pool { required fn drain() }
    fn retry(times: Int = 5)
    fn wait()
    `
  with_listings(was, now, () => {
    expect run_command("--public old.api new.api")
      == CommandResult { stdout: "No changes. 3 internal changes are left out.\n" }
  })
}

test "making a public function internal still removes it" with scenarios {
  was = `
    fn read_all()
    `
  now = `
    fn _read_all()
    `
  with_listings(was, now, () => {
    expect run_command("--public old.api new.api") == CommandResult {
      exit_code: 1,
      stdout: `
        BREAKS CALLERS

        fn read_all(): removed
          This stops working, because there's no function named read_all:
            fn example() {
              read_all()
            }

        1 change: 1 breaks callers, 0 break implementers, 0 are harmless. 1 internal change is left out.

        `,
    }
  })
}

test "a method can be internal, but a parameter can't" with scenarios {
  was = `
    type Shape {
      fn _cache()
      fn grow(_by: Int)
    }
    `
  now = `
    type Shape {
      fn grow(_step: Int)
    }
    `
  with_listings(was, now, () => {
    expect run_command("--public old.api new.api") == CommandResult {
      exit_code: 1,
      stdout: `
        BREAKS CALLERS

        fn Shape.grow(Int): parameter _by is now named _step
          This stops working, because there's no parameter named _by:
            fn example(shape: Shape, int: Int) {
              shape.grow(_by: int)
            }

        1 change: 1 breaks callers, 0 break implementers, 0 are harmless. 1 internal change is left out.

        `,
    }
  })
}

test "an acceptance of a change that's left out is unused" with scenarios {
  was = `
    fn _log()
    fn _trace()
    fn close()
    fn get()
    `
  now = `
    fn get()
    `
  accepted = `
    callers fn _log(): removed
    callers fn close(): removed
    `
  with_acceptances(was, now, accepted, () => {
    expect run_command("--public --accept accepted.txt old.api new.api") == CommandResult {
      stdout: `
        ACCEPTED

        fn close(): removed
          This stops working, because there's no function named close:
            fn example() {
              close()
            }

        UNUSED ACCEPTANCES

        line 1: callers fn _log(): removed

        1 change: 0 break callers, 0 break implementers, 1 is accepted, 0 are harmless. 2 internal changes are left out.

        `,
    }
  })
}

test "--unaccepted prints no line for a change that's left out" with scenarios {
  was = `
    type _Scratch
    fn _log()
    fn close()
    fn get()
    `
  now = `
    fn get()
    `
  with_listings(was, now, () => {
    expect run_command("--public --unaccepted old.api new.api")
      == CommandResult { exit_code: 1, stdout: "callers fn close(): removed\n" }
  })
}

test "with --public, a mistake in an internal declaration is still refused" with scenarios {
  was = `
    fn get()
    `
  now = `
    fn get()
    fn _log(level: Level)
    `
  with_listings(was, now, () => {
    expect run_command("--public old.api new.api")
      == refused("new.api:2:1: there's no type named Level")
  })
}

test "--public adds no sentence if nothing is left out" with scenarios {
  with_listings("fn _log()  fn get()", "fn _log()", () => {
    expect run_command("--public old.api new.api") == run_command("old.api new.api")
    expect run_command("--public old.api old.api") == CommandResult { stdout: "No changes.\n" }
  })
}

test "--help describes --public" with scenarios {
  with_listings("", "", () => {
    line = run_command("--help").stdout.lines().first_where(each => each.contains("--public"))
    expect line is some(text) and text.contains("internal names")
  })
}

test "a name that's pointed at an old function runs it, though the first is deleted"
    with scenarios {
  was = `
    fn _sha256(d: Text)
    fn _md5(d: Text)
    export _sha256 as digest
    `
  now = `
    fn _md5(d: Text)
    export _md5 as digest
    `
  with_listings(was, now, () => {
    expect run_command("--public old.api new.api") == CommandResult {
      exit_code: 1,
      stdout: `
        BREAKS CALLERS

        fn digest(Text): now leads to _md5 in place of _sha256
          This still compiles, but it calls _md5 in place of _sha256:
            fn example(text: Text) {
              digest(text)
            }

        1 change: 1 breaks callers, 0 break implementers, 0 are harmless. 1 internal change is left out.

        `,
    }
  })
}

test "a function that's renamed behind its re-export has only moved" with scenarios {
  was = `
    fn _sha(d: Text)
    fn _md5(d: Text)
    export _sha as digest
    `
  now = `
    fn _sha256(d: Text)
    fn _md5(d: Text)
    export _sha256 as digest
    `
  with_listings(was, now, () => {
    expect run_command("--public old.api new.api") == CommandResult {
      stdout: `
        HARMLESS

        fn digest(Text): moved to _sha256, and still reachable by this name

        1 change: 0 break callers, 0 break implementers, 1 is harmless. 1 internal change is left out.

        `,
    }
  })
}

test "swapped arguments need a silent line, though a parameter's type is renamed" with scenarios {
  was = `
    type _Base
    type Account: _Base
    fn pay(who: _Base, amount: Int, fee: Int)
    `
  now = `
    type _Root
    type Account: _Root
    fn pay(who: _Root, fee: Int, amount: Int)
    `
  accepted = `
    callers fn pay(_Base, Int, Int): parameter who is changed from _Base to _Root; the parameters are reordered
    `
  with_acceptances(was, now, accepted, () => {
    expect run_command("--public --accept accepted.txt --unaccepted old.api new.api")
      == CommandResult {
        exit_code: 1,
        stdout: `
          silent fn pay(_Base, Int, Int): parameter who is changed from _Base to _Root; the parameters are reordered

          `,
      }
  })
}

test "so does a call that runs another function, and without --public" with scenarios {
  was = `
    type Data
    type File: Data
    fn sha256(d: Data)
    fn md5(d: Data)
    export sha256 as digest
    `
  now = `
    type Bytes
    type File: Bytes
    fn sha256(d: Bytes)
    fn md5(d: Bytes)
    export md5 as digest
    `
  accepted = `
    callers type Data: removed
    callers fn digest(Data): now leads to md5 in place of sha256; parameter d is changed from Data to Bytes
    callers fn md5(Data): parameter d is changed from Data to Bytes
    callers fn sha256(Data): parameter d is changed from Data to Bytes
    `
  with_acceptances(was, now, accepted, () => {
    expect run_command("--accept accepted.txt --unaccepted old.api new.api") == CommandResult {
      exit_code: 1,
      stdout: `
        silent fn digest(Data): now leads to md5 in place of sha256; parameter d is changed from Data to Bytes

        `,
    }
  })
}

test "a new parent that swaps a call's arguments isn't harmless, though the old one is lost"
    with scenarios {
  was = `
    type Person
    type Firm
    type Account: Person
    fn pay(who: Person, amount: Int, fee: Int)
    fn pay(who: Firm, fee: Int, amount: Int)
    `
  now = `
    type Person
    type Firm
    type Account: Firm
    fn pay(who: Person, amount: Int, fee: Int)
    fn pay(who: Firm, fee: Int, amount: Int)
    `
  with_listings(was, now, () => {
    expect run_command("old.api new.api") == CommandResult {
      exit_code: 1,
      stdout: `
        BREAKS CALLERS

        type Account: no longer inherits from Person
          This stops working, because Account doesn't convert to Person:
            fn example(value: Account) -> Person { return value }

        type Account: now inherits from Firm
          This still compiles, but the value for parameter amount goes to fee:
            fn example(account: Account, int: Int, int2: Int) {
              pay(account, int, int2)
            }

        2 changes: 2 break callers, 0 break implementers, 0 are harmless.

        `,
    }
  })
}

test "an inherited method's change is listed once, though its heirs override another overload"
    with scenarios {
  was = `
    type Log {
      fn put(x: Int)
      fn put(x: Text, flush: Bool = true)
    }
    type FileLog: Log { fn put(x: Int) }
    type NetLog: Log { fn put(x: Int) }
    `
  now = `
    type Log {
      fn put(x: Int)
      fn put(x: Text, flush: Bool = false)
    }
    type FileLog: Log { fn put(x: Int) }
    type NetLog: Log { fn put(x: Int) }
    `
  with_listings(was, now, () => {
    expect run_command("old.api new.api") == CommandResult {
      exit_code: 1,
      stdout: `
        BREAKS CALLERS

        fn Log.put(Text, Bool) (also FileLog.put and NetLog.put): the default of flush is false, and was true
          This still compiles, but parameter flush gets false in place of true:
            fn example(log: Log, text: Text) {
              log.put(text)
            }

        1 change: 1 breaks callers, 0 break implementers, 0 are harmless.

        `,
    }
  })
}

test "an heir stays apart if its own overloads give the change a break" with scenarios {
  was = `
    type Shape
    type Printable
    type Circle: Shape, Printable
    type Log {
      fn put(x: Int)
    }
    type FileLog: Log { fn put(x: Shape) }
    type NetLog: Log { fn put(x: Int) }
    `
  now = `
    type Shape
    type Printable
    type Circle: Shape, Printable
    type Log {
      fn put(x: Int)
      fn put(x: Printable)
    }
    type FileLog: Log { fn put(x: Shape) }
    type NetLog: Log { fn put(x: Int) }
    `
  with_listings(was, now, () => {
    expect run_command("old.api new.api") == CommandResult {
      exit_code: 1,
      stdout: `
        BREAKS CALLERS

        fn FileLog.put(Printable): overload added
          This stops working, because it's ambiguous between FileLog.put(Shape) and Log.put(Printable):
            fn example(filelog: FileLog, circle: Circle) {
              filelog.put(circle)
            }

        HARMLESS

        fn Log.put(Printable) (also NetLog.put): overload added

        2 changes: 1 breaks callers, 0 break implementers, 1 is harmless.

        `,
    }
  })
}

test "an added overload is listed once, though each heir overrides another" with scenarios {
  was = `
    type If
    type Loop
    open type Visitor {
      fn visit(node: If)
      fn visit(node: Loop)
    }
    type RuleA: Visitor { fn visit(node: If) }
    type RuleB: Visitor { fn visit(node: Loop) }
    `
  now = `
    type If
    type Loop
    type Call
    open type Visitor {
      fn visit(node: If)
      fn visit(node: Loop)
      fn visit(node: Call)
    }
    type RuleA: Visitor { fn visit(node: If) }
    type RuleB: Visitor { fn visit(node: Loop) }
    `
  with_listings(was, now, () => {
    expect run_command("old.api new.api") == CommandResult {
      stdout: `
        HARMLESS

        type Call: added
        fn Visitor.visit(Call) (also RuleA.visit and RuleB.visit): overload added

        2 changes: 0 break callers, 0 break implementers, 2 are harmless.

        `,
    }
  })
}

const readme: [u8] = embed "../README.md"
const old_example: [u8] = embed "../examples/old.api"
const new_example: [u8] = embed "../examples/new.api"

// Returns what's inside one of README.md's fenced blocks.
fn readme_block(index: Int) -> Text {
  readme.utf8_lossy().split_text("```text\n").list()[index + 1].cut_text("```").0
}

test "README.md's example prints what it shows" with scenarios {
  with_listings(old_example.utf8_lossy(), new_example.utf8_lossy(), () => {
    expect run_command("old.api new.api") == CommandResult { exit_code: 1, stdout: readme_block(0) }
  })
}

test "README.md's sample of the notation is a listing" with scenarios {
  with_listings(readme_block(1), readme_block(1), () => {
    expect run_command("old.api new.api") == CommandResult { stdout: "No changes.\n" }
  })
}

test "README.md's file accepts all of its example's breaks" with scenarios {
  with_acceptances(old_example.utf8_lossy(), new_example.utf8_lossy(), readme_block(2), () => {
    run = run_command("--accept accepted.txt old.api new.api")
    expect run.exit_code == 0 and not run.stdout.contains("UNUSED")
  })
}
