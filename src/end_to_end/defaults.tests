// What the command prints when a default changes.
import server/scenarios { CommandResult, run_command }
import ../main { with_listings }

test "a changed default breaks callers, though its parameter has no name" with scenarios {
  was = `type Stack { fn pop(_: Int = -1) -> Int }`
  with_listings(was, `type Stack { fn pop(_: Int = 0) -> Int }`, () => {
    expect run_command("old.api new.api") == CommandResult {
      exit_code: 1,
      stdout: `
        BREAKS CALLERS

        fn Stack.pop(Int): the default of parameter 1 is 0, and was -1
          This still compiles, but parameter 1 gets 0 in place of -1:
            fn example(stack: Stack) {
              stack.pop()
            }

        1 change: 1 breaks callers, 0 break implementers, 0 are harmless.

        `,
    }
  })
}

test "a parameter that gains a name with its new default goes by its old number" with scenarios {
  was = "fn round(_: Float, _: Int = 0) -> Float"
  with_listings(was, "fn round(_: Float, digits: Int = 3) -> Float", () => {
    expect run_command("old.api new.api") == CommandResult {
      exit_code: 1,
      stdout: `
        BREAKS CALLERS

        fn round(Float, Int): parameter 2 is now named digits; the default of parameter 2 is 3, and was 0
          This still compiles, but parameter 2 gets 3 in place of 0:
            fn example(float: Float) {
              round(float)
            }

        1 change: 1 breaks callers, 0 break implementers, 0 are harmless.

        `,
    }
  })
}

test "a parameter that gains a name, and keeps its default, is harmless" with scenarios {
  was = "fn round(_: Float, _: Int = 0) -> Float"
  with_listings(was, "fn round(_: Float, digits: Int = 0) -> Float", () => {
    expect run_command("old.api new.api") == CommandResult {
      exit_code: 0,
      stdout: `
        HARMLESS

        fn round(Float, Int): parameter 2 is now named digits

        1 change: 0 break callers, 0 break implementers, 1 is harmless.

        `,
    }
  })
}

test "a call with labels may rely on the default of an unnamed parameter" with scenarios {
  was = "fn send(_: Int = 30, to: Text)"
  with_listings(was, "fn send(_: Int = 60, to: Text)", () => {
    expect run_command("old.api new.api") == CommandResult {
      exit_code: 1,
      stdout: `
        BREAKS CALLERS

        fn send(Int, Text): the default of parameter 1 is 60, and was 30
          This still compiles, but parameter 1 gets 60 in place of 30:
            fn example(text: Text) {
              send(to: text)
            }

        1 change: 1 breaks callers, 0 break implementers, 0 are harmless.

        `,
    }
  })
}

test "an unnamed parameter's default is followed through a move" with scenarios {
  was = "module net\nfn wait(_: Int = 30)"
  with_listings(was, "module core\nfn wait(_: Int = 60)\nmodule net\nexport core.wait", () => {
    expect run_command("old.api new.api") == CommandResult {
      exit_code: 1,
      stdout: `
        BREAKS CALLERS

        fn net.wait(Int): moved to core.wait, and still reachable by this name; the default of parameter 1 is 60, and was 30
          This still compiles, but parameter 1 gets 60 in place of 30:
            fn example() {
              net.wait()
            }

        1 change: 1 breaks callers, 0 break implementers, 0 are harmless.

        `,
    }
  })
}

test "an unchanged function is listed if a lost parent gives its call another default"
    with scenarios {
  was = `
    type Shape
    type Dot: Shape
    fn draw(x: Shape, width: Int = 1)
    fn draw(x: Any, width: Int = 2)
    `
  now = `
    type Shape
    type Dot
    fn draw(x: Shape, width: Int = 1)
    fn draw(x: Any, width: Int = 2)
    `
  with_listings(was, now, () => {
    expect run_command("old.api new.api") == CommandResult {
      exit_code: 1,
      stdout: `
        BREAKS CALLERS

        type Dot: no longer inherits from Shape
          This stops working, because Dot doesn't convert to Shape:
            fn example(value: Dot) -> Shape { return value }

        fn draw(Shape, Int): unchanged, but the types that it takes are related differently
          This still compiles, but parameter width gets 2 in place of 1:
            fn example(dot: Dot) {
              draw(dot)
            }

        2 changes: 2 break callers, 0 break implementers, 0 are harmless.

        `,
    }
  })
}

test "a changed default is harmless if no call relied on it" with scenarios {
  was = "fn wait()\nfn wait(_: Int = 30)"
  with_listings(was, "fn wait()\nfn wait(_: Int = 60)", () => {
    expect run_command("old.api new.api") == CommandResult {
      exit_code: 0,
      stdout: `
        HARMLESS

        fn wait(Int): the default of parameter 1 is 60, and was 30

        1 change: 0 break callers, 0 break implementers, 1 is harmless.

        `,
    }
  })
}

test "another spelling of the same number is no change" with scenarios {
  was = `
    alias Ratio = Float
    fn scale(by: Ratio? = 1.0, gap: Float = 0.50, tag: Any = -2.0)
    `
  now = `
    alias Ratio = Float
    fn scale(by: Ratio? = 1, gap: Float = 0.5, tag: Any = -2.00)
    `
  with_listings(was, now, () => {
    expect run_command("old.api new.api") == CommandResult { stdout: "No changes.\n" }
  })
}

test "another number is another default, and so is a point that only a Float may gain"
    with scenarios {
  was = `
    fn pad(by: Float = 10)
    fn seed(n: Int = 9007199254740992)
    fn show(x: Any = 1)
    `
  now = `
    fn pad(by: Float = 100)
    fn seed(n: Int = 9007199254740993)
    fn show(x: Any = 1.0)
    `
  with_listings(was, now, () => {
    expect run_command("old.api new.api") == CommandResult {
      exit_code: 1,
      stdout: `
        BREAKS CALLERS

        fn pad(Float): the default of by is 100, and was 10
          This still compiles, but parameter by gets 100 in place of 10:
            fn example() {
              pad()
            }

        fn seed(Int): the default of n is 9007199254740993, and was 9007199254740992
          This still compiles, but parameter n gets 9007199254740993 in place of 9007199254740992:
            fn example() {
              seed()
            }

        fn show(Any): the default of x is 1.0, and was 1
          This still compiles, but parameter x gets 1.0 in place of 1:
            fn example() {
              show()
            }

        3 changes: 3 break callers, 0 break implementers, 0 are harmless.

        `,
    }
  })
}
