// What the command prints when a type loses a parent, or an alias has a new meaning.
import server/scenarios { CommandResult, run_command }
import ../main { with_listings }

test "a redefined alias breaks an implementer that spelled it out" with scenarios {
  was = `
    alias Id = Int
    alias Key = Float
    open type Store {
      required fn get(id: Id) -> Text
      final fn has(key: Key) -> Bool
    }
    `
  now = `
    alias Id = Text
    alias Key = Text
    open type Store {
      required fn get(id: Id) -> Text
      final fn has(key: Key) -> Bool
    }
    `
  with_listings(was, now, () => {
    expect run_command("old.api new.api") == CommandResult {
      exit_code: 1,
      stdout: `
        BREAKS CALLERS

        type Id: now stands for Text
          This stops working, because Int doesn't convert to Id:
            fn example(value: Int) -> Id { return value }

        type Key: now stands for Text
          This stops working, because Float doesn't convert to Key:
            fn example(value: Float) -> Key { return value }

        BREAKS IMPLEMENTERS

        type Id: now stands for Text
          This stops working, because there's no get(Int) to override:
            type Example: Store {
              override fn get(id: Int) -> Text { ... }
              # and whatever Store used to require
            }

        2 changes: 2 break callers, 1 breaks implementers, 0 are harmless.

        `,
    }
  })
}

test "a lost parent breaks an implementer that returned its heir" with scenarios {
  was = `
    type Shape
    type Circle: Shape
    open type Maker { required fn make() -> Shape }
    `
  now = `
    type Shape
    type Circle
    open type Maker { required fn make() -> Shape }
    `
  with_listings(was, now, () => {
    expect run_command("old.api new.api") == CommandResult {
      exit_code: 1,
      stdout: `
        BREAKS CALLERS

        type Circle: no longer inherits from Shape
          This stops working, because Circle doesn't convert to Shape:
            fn example(value: Circle) -> Shape { return value }

        BREAKS IMPLEMENTERS

        type Circle: no longer inherits from Shape
          This stops working, because Maker.make() has to return Shape:
            type Example: Maker {
              override fn make() -> Circle { ... }
              # and whatever Maker used to require
            }

        1 change: 1 breaks callers, 1 breaks implementers, 0 are harmless.

        `,
    }
  })
}

test "two types that become one break an implementer that has a method for each" with scenarios {
  was = `
    type Circle
    type Oval
    open type Painter {
      fn paint(x: Circle)
      fn paint(x: Oval)
    }
    `
  now = `
    alias Circle = Oval
    type Oval
    open type Painter {
      fn paint(x: Oval)
    }
    `
  with_listings(was, now, () => {
    expect run_command("old.api new.api") == CommandResult {
      exit_code: 1,
      stdout: `
        BREAKS IMPLEMENTERS

        type Circle: now stands for Oval
          This stops working, because paint(Circle) and paint(Oval) are the same method:
            type Example: Painter {
              override fn paint(x: Circle) { ... }
              override fn paint(x: Oval) { ... }
              # and whatever Painter used to require
            }

        fn Painter.paint(Circle): overload removed
          This stops working, because paint(Circle) and paint(Oval) are the same method:
            type Example: Painter {
              override fn paint(x: Circle) { ... }
              override fn paint(x: Oval) { ... }
              # and whatever Painter used to require
            }

        2 changes: 0 break callers, 2 break implementers, 0 are harmless.

        `,
    }
  })
}

test "each type in a chain is listed once for losing its parent" with scenarios {
  was = `
    type A
    type B: A
    type C: B
    type D: C
    `
  now = `
    type A
    type B
    type C
    type D
    `
  with_listings(was, now, () => {
    expect run_command("old.api new.api") == CommandResult {
      exit_code: 1,
      stdout: `
        BREAKS CALLERS

        type B: no longer inherits from A
          This stops working, because B doesn't convert to A:
            fn example(value: B) -> A { return value }

        type C: no longer inherits from B
          This stops working, because C doesn't convert to B:
            fn example(value: C) -> B { return value }

        type D: no longer inherits from C
          This stops working, because D doesn't convert to C:
            fn example(value: D) -> C { return value }

        3 changes: 3 break callers, 0 break implementers, 0 are harmless.

        `,
    }
  })
}

test "an ancestor that's left out counts for the lost parent that led to it" with scenarios {
  was = `
    type Shape
    type Round: Shape
    type Circle: Round
    open type Maker { required fn make() -> Shape }
    `
  now = `
    type Shape
    type Round: Shape
    type Circle
    open type Maker { required fn make() -> Shape }
    `
  with_listings(was, now, () => {
    expect run_command("old.api new.api") == CommandResult {
      exit_code: 1,
      stdout: `
        BREAKS CALLERS

        type Circle: no longer inherits from Round
          This stops working, because Circle doesn't convert to Round:
            fn example(value: Circle) -> Round { return value }

        BREAKS IMPLEMENTERS

        type Circle: no longer inherits from Round
          This stops working, because Maker.make() has to return Shape:
            type Example: Maker {
              override fn make() -> Circle { ... }
              # and whatever Maker used to require
            }

        1 change: 1 breaks callers, 1 breaks implementers, 0 are harmless.

        `,
    }
  })
}
