// What the command prints when a call's arguments land in other parameters.
import server/scenarios { CommandResult, run_command }
import ../main { with_acceptances, with_listings }

test "swapped arguments need a silent line, though a parameter's type is renamed" with scenarios {
  was = `
    type _Base
    type Account: _Base
    fn pay(who: _Base, amount: Int, fee: Int)
    `
  now = `
    type _Root
    type Account: _Root
    fn pay(who: _Root, fee: Int, amount: Int)
    `
  accepted = `
    callers fn pay(_Base, Int, Int): parameter who is changed from _Base to _Root; the parameters are reordered
    `
  with_acceptances(was, now, accepted, () => {
    expect run_command("--public --accept accepted.txt --unaccepted old.api new.api")
      == CommandResult {
        exit_code: 1,
        stdout: `
          silent fn pay(_Base, Int, Int): parameter who is changed from _Base to _Root; the parameters are reordered

          `,
      }
  })
}

test "a new parent that swaps a call's arguments isn't harmless, though the old one is lost"
    with scenarios {
  was = `
    type Person
    type Firm
    type Account: Person
    fn pay(who: Person, amount: Int, fee: Int)
    fn pay(who: Firm, fee: Int, amount: Int)
    `
  now = `
    type Person
    type Firm
    type Account: Firm
    fn pay(who: Person, amount: Int, fee: Int)
    fn pay(who: Firm, fee: Int, amount: Int)
    `
  with_listings(was, now, () => {
    expect run_command("old.api new.api") == CommandResult {
      exit_code: 1,
      stdout: `
        BREAKS CALLERS

        type Account: no longer inherits from Person
          This stops working, because Account doesn't convert to Person:
            fn example(value: Account) -> Person { return value }

        type Account: now inherits from Firm
          This still compiles, but the value for parameter amount goes to fee:
            fn example(account: Account, int: Int, int2: Int) {
              pay(account, int, int2)
            }

        2 changes: 2 break callers, 0 break implementers, 0 are harmless.

        `,
    }
  })
}

test "a new parent that makes a swapped overload the narrowest isn't harmless" with scenarios {
  was = `
    type Firm
    type Person: Firm
    type Account: Person, Firm
    fn pay(who: Person, amount: Int, fee: Int)
    fn pay(who: Firm, fee: Int, amount: Int)
    `
  now = `
    type Firm: Person
    type Person
    type Account: Person, Firm
    fn pay(who: Person, amount: Int, fee: Int)
    fn pay(who: Firm, fee: Int, amount: Int)
    `
  with_listings(was, now, () => {
    expect run_command("old.api new.api") == CommandResult {
      exit_code: 1,
      stdout: `
        BREAKS CALLERS

        type Firm: now inherits from Person
          This still compiles, but the value for parameter amount goes to fee:
            fn example(account: Account, int: Int, int2: Int) {
              pay(account, int, int2)
            }

        type Person: no longer inherits from Firm
          This stops working, because Person doesn't convert to Firm:
            fn example(value: Person) -> Firm { return value }

        2 changes: 2 break callers, 0 break implementers, 0 are harmless.

        `,
    }
  })
}
