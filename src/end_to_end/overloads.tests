// What the command prints when overloads come to compete for a call.
import server/scenarios { CommandResult, run_command }
import ../main { with_listings }

test "a widened parameter breaks callers if it makes a call with none ambiguous" with scenarios {
  was = `
    fn show(x: Int?)
    fn show(x: Text)
    `
  now = `
    fn show(x: Int?)
    fn show(x: Text?)
    `
  with_listings(was, now, () => {
    expect run_command("old.api new.api") == CommandResult {
      exit_code: 1,
      stdout: `
        BREAKS CALLERS

        fn show(Text): parameter x is widened from Text to Text?
          This stops working, because it's ambiguous between show(Int?) and show(Text?):
            fn example() {
              show(none)
            }

        1 change: 1 breaks callers, 0 break implementers, 0 are harmless.

        `,
    }
  })
}

test "an added overload breaks a call that passes an alias which has become a type" with scenarios {
  was = `
    alias Id = Int
    fn find(key: Any) -> Int
    `
  now = `
    type Id
    fn find(key: Any) -> Int
    fn find(key: Id) -> Text
    `
  with_listings(was, now, () => {
    expect run_command("old.api new.api") == CommandResult {
      exit_code: 1,
      stdout: `
        BREAKS CALLERS

        type Id: no longer the same type as Int
          This stops working, because Int doesn't convert to Id:
            fn example(value: Int) -> Id { return value }

        fn find(Id): overload added
          This stops working, because find(Id) returns Text:
            fn example(id: Id) -> Int {
              return find(id)
            }

        2 changes: 2 break callers, 0 break implementers, 0 are harmless.

        `,
    }
  })
}
