// What the command prints for an inherited method, if heirs have overloads of their own.
import server/scenarios { CommandResult, run_command }
import ../main { with_listings }

test "an inherited method's change is listed once, though its heirs override another overload"
    with scenarios {
  was = `
    type Log {
      fn put(x: Int)
      fn put(x: Text, flush: Bool = true)
    }
    type FileLog: Log { fn put(x: Int) }
    type NetLog: Log { fn put(x: Int) }
    `
  now = `
    type Log {
      fn put(x: Int)
      fn put(x: Text, flush: Bool = false)
    }
    type FileLog: Log { fn put(x: Int) }
    type NetLog: Log { fn put(x: Int) }
    `
  with_listings(was, now, () => {
    expect run_command("old.api new.api") == CommandResult {
      exit_code: 1,
      stdout: `
        BREAKS CALLERS

        fn Log.put(Text, Bool) (also FileLog.put and NetLog.put): the default of flush is false, and was true
          This still compiles, but parameter flush gets false in place of true:
            fn example(log: Log, text: Text) {
              log.put(text)
            }

        1 change: 1 breaks callers, 0 break implementers, 0 are harmless.

        `,
    }
  })
}

test "an added overload is listed once, though each heir overrides another" with scenarios {
  was = `
    type If
    type Loop
    open type Visitor {
      fn visit(node: If)
      fn visit(node: Loop)
    }
    type RuleA: Visitor { fn visit(node: If) }
    type RuleB: Visitor { fn visit(node: Loop) }
    `
  now = `
    type If
    type Loop
    type Call
    open type Visitor {
      fn visit(node: If)
      fn visit(node: Loop)
      fn visit(node: Call)
    }
    type RuleA: Visitor { fn visit(node: If) }
    type RuleB: Visitor { fn visit(node: Loop) }
    `
  with_listings(was, now, () => {
    expect run_command("old.api new.api") == CommandResult {
      stdout: `
        HARMLESS

        type Call: added
        fn Visitor.visit(Call) (also RuleA.visit and RuleB.visit): overload added

        2 changes: 0 break callers, 0 break implementers, 2 are harmless.

        `,
    }
  })
}

test "a change that's listed once also shows the call that only an heir has" with scenarios {
  was = `
    type Shape
    type Saved
    type Shown
    type Dot: Shape, Shown
    type Page: Saved, Shown
    type Log {
      fn put(x: Shape)
    }
    type FileLog: Log { fn put(x: Saved) }
    `
  now = `
    type Shape
    type Saved
    type Shown
    type Dot: Shape, Shown
    type Page: Saved, Shown
    type Log {
      fn put(x: Shape)
      fn put(x: Shown)
    }
    type FileLog: Log { fn put(x: Saved) }
    `
  with_listings(was, now, () => {
    expect run_command("old.api new.api") == CommandResult {
      exit_code: 1,
      stdout: `
        BREAKS CALLERS

        fn Log.put(Shown) (also FileLog.put): overload added
          This stops working, because it's ambiguous between Log.put(Shape) and Log.put(Shown):
            fn example(log: Log, dot: Dot) {
              log.put(dot)
            }
          This stops working, because it's ambiguous between FileLog.put(Saved) and Log.put(Shown):
            fn example(filelog: FileLog, page: Page) {
              filelog.put(page)
            }

        1 change: 1 breaks callers, 0 break implementers, 0 are harmless.

        `,
    }
  })
}

test "an heir stays apart if its own overloads give the change a break" with scenarios {
  was = `
    type Shape
    type Printable
    type Circle: Shape, Printable
    type Log {
      fn put(x: Int)
    }
    type FileLog: Log { fn put(x: Shape) }
    type NetLog: Log { fn put(x: Int) }
    `
  now = `
    type Shape
    type Printable
    type Circle: Shape, Printable
    type Log {
      fn put(x: Int)
      fn put(x: Printable)
    }
    type FileLog: Log { fn put(x: Shape) }
    type NetLog: Log { fn put(x: Int) }
    `
  with_listings(was, now, () => {
    expect run_command("old.api new.api") == CommandResult {
      exit_code: 1,
      stdout: `
        BREAKS CALLERS

        fn FileLog.put(Printable): overload added
          This stops working, because it's ambiguous between FileLog.put(Shape) and Log.put(Printable):
            fn example(filelog: FileLog, circle: Circle) {
              filelog.put(circle)
            }

        HARMLESS

        fn Log.put(Printable) (also NetLog.put): overload added

        2 changes: 1 breaks callers, 0 break implementers, 1 is harmless.

        `,
    }
  })
}
