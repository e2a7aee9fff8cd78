# Reviews

## 2027-01-07, at 454e4c8
I tried the edges of the notation, moves and re-exports, `--accept` together with `--public`, odd
text, pipes, a full disk, and about 20 shapes of large release. I also ran some 220,000 random small
releases, without modules or re-exports, against a model of my own. With or without `--public`, none
that broke code passed, and none panicked. Without it, none failed that broke nothing. But some
lacked a kind of break, which is how an acceptance lets too much through.

### Bug 1. A silent break isn't shown if a parameter's type is renamed too, so `callers` accepts it
```text
# old.api                                      # new.api
type _Base                                     type _Root
type Account: _Base                            type Account: _Root
fn pay(who: _Base, amount: Int, fee: Int)      fn pay(who: _Root, fee: Int, amount: Int)
```
**Right answer.** `pay(account, amount, fee)` still compiles, with the amount and the fee swapped.
That's a `silent` break, so it has to be shown, and to fail the check until it has a `silent` line
(rule 11, and "No kind covers another"). It is shown if `_Base` keeps its name. README.md's limit is
for a lost parent or a redefined alias, where the type's line is accepted. Here, with `--public`,
there's no line for a type at all.

**What it did.** With `--public`, the only example is "there's no type named _Base", which no user
would meet. `--unaccepted` prints just this line, and with it accepted the check exits with 0:

    callers fn pay(_Base, Int, Int): parameter who is changed from _Base to _Root; the parameters are reordered

The swap is also missed with public names, and without `--public`. So is a call that runs another
function, though NOTES.md says that it's "shown for that, whatever else changes in it":
```text
# old.api                   # new.api
type Data                   type Bytes
type File: Data             type File: Bytes
fn sha256(d: Data)          fn sha256(d: Bytes)
fn md5(d: Data)             fn md5(d: Bytes)
export sha256 as digest     export md5 as digest
```
`digest(file)` still compiles, and runs `md5`. The heading names the new target, but every example is
"there's no type named Data", and four `callers` lines give exit 0.

### Bug 2. Redefining one alias takes minutes if many aliases lead to it
```python
import sys  # python3 gen.py Int > old.api; python3 gen.py Text > new.api
print(f"alias Id = {sys.argv[1]}")
for i in range(5000):
    print(f"type T{i}  alias T{i}Id = Id")
    print(f"fn get{i}(id: T{i}Id, limit: Int = 1) -> T{i}")
    print(f"fn get{i}(ids: [T{i}Id], limit: Int = 100) -> [T{i}]")
```
**Right answer.** 5,001 changes, in a few seconds. The listings differ in one line, and have 10,000
functions, where README.md gives 7 seconds for 90,000. It says that overloads with different defaults
"can nearly double the time". With both defaults set to 1, this takes 0.7 seconds.

**What it did.** It gave that count after 187 seconds. It took 6 seconds with 1,000 types, and 25 with
2,000. One redefined alias that 200 modules re-export, each with 100 such pairs, took 14.

### For the owner to decide
Each of these follows README.md or NOTES.md, and could hurt a user. I saw each one.
1. **With `--public`, a name that now runs another function can pass.** Start with `fn _sha256(d: Text)`,
   `fn _md5(d: Text)` and `export _sha256 as digest`. Delete `_sha256`, and export `_md5` as `digest`.
   That's "moved to _md5", harmless, and exit 0, though `_md5` was there all along. It counts as a move
   since the first name is gone. Without `--public` that removal fails the check, but now nothing does,
   which sits badly with rules 8 and 16.
2. **A parameter that's renamed and gets another default needs no `silent` line.** From
   `fn get(timeout: Int = 30)` to `fn get(wait: Int = 0)`, the heading gives both changes. But `get()`
   isn't shown, since the two count as different parameters, and a `callers` line gives exit 0.
3. **A removed type name isn't listed for implementers.** Remove `alias Id = Int`, and have
   `Store.get(id: Id)`, which is required, take an `Int`. Overrides that wrote `Id` stop compiling, yet
   it says "0 break implementers", and `callers type Id: removed` gives exit 0.
4. **An empty old listing passes,** with everything "added". So a failed export of it goes unnoticed.

These are settled already, and still behave as described. Accepting a lost parent for `callers` lets
through a call whose arguments swap in another overload. It's called harmless to narrow `make()` so
that `draw(make())` gets another default, to add an overload that's ambiguous for a caller's type
with two parents, or to add a `final` method to an open type.

A smaller thing: a name with a combining mark, such as `नमस्ते`, is refused with "expected `(`".
