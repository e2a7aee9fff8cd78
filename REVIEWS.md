# Reviews

## 2027-01-07, at 454e4c8
I tried the edges of the notation, moves and re-exports, `--accept` together with `--public`, odd
text, pipes, a full disk, and about 20 shapes of large release. I also ran some 220,000 random small
releases, without modules or re-exports, against a model of my own. With or without `--public`, none
that broke code passed, and none panicked. Without it, none failed that broke nothing. But some
lacked a kind of break, which is how an acceptance lets too much through.

### Bug 1. A silent break isn't shown if a parameter's type is renamed too, so `callers` accepts it
```text
# old.api                                      # new.api
type _Base                                     type _Root
type Account: _Base                            type Account: _Root
fn pay(who: _Base, amount: Int, fee: Int)      fn pay(who: _Root, fee: Int, amount: Int)
```
**Right answer.** `pay(account, amount, fee)` still compiles, with the amount and the fee swapped.
That's a `silent` break, so it has to be shown, and to fail the check until it has a `silent` line
(rule 11, and "No kind covers another"). It is shown if `_Base` keeps its name. README.md's limit is
for a lost parent or a redefined alias, where the type's line is accepted. Here, with `--public`,
there's no line for a type at all.

**What it did.** With `--public`, the only example is "there's no type named _Base", which no user
would meet. `--unaccepted` prints just this line, and with it accepted the check exits with 0:

    callers fn pay(_Base, Int, Int): parameter who is changed from _Base to _Root; the parameters are reordered

The swap is also missed with public names, and without `--public`. So is a call that runs another
function, though NOTES.md says that it's "shown for that, whatever else changes in it":
```text
# old.api                   # new.api
type Data                   type Bytes
type File: Data             type File: Bytes
fn sha256(d: Data)          fn sha256(d: Bytes)
fn md5(d: Data)             fn md5(d: Bytes)
export sha256 as digest     export md5 as digest
```
`digest(file)` still compiles, and runs `md5`. The heading names the new target, but every example is
"there's no type named Data", and four `callers` lines give exit 0.

### Bug 2. Redefining one alias takes minutes if many aliases lead to it
```python
import sys  # python3 gen.py Int > old.api; python3 gen.py Text > new.api
print(f"alias Id = {sys.argv[1]}")
for i in range(5000):
    print(f"type T{i}  alias T{i}Id = Id")
    print(f"fn get{i}(id: T{i}Id, limit: Int = 1) -> T{i}")
    print(f"fn get{i}(ids: [T{i}Id], limit: Int = 100) -> [T{i}]")
```
**Right answer.** 5,001 changes, in a few seconds. The listings differ in one line, and have 10,000
functions, where README.md gives 7 seconds for 90,000. It says that overloads with different defaults
"can nearly double the time". With both defaults set to 1, this takes 0.7 seconds.

**What it did.** It gave that count after 187 seconds. It took 6 seconds with 1,000 types, and 25 with
2,000. One redefined alias that 200 modules re-export, each with 100 such pairs, took 14.

### For the owner to decide
Each of these follows README.md or NOTES.md, and could hurt a user. I saw each one.
1. **With `--public`, a name that now runs another function can pass.** Start with `fn _sha256(d: Text)`,
   `fn _md5(d: Text)` and `export _sha256 as digest`. Delete `_sha256`, and export `_md5` as `digest`.
   That's "moved to _md5", harmless, and exit 0, though `_md5` was there all along. It counts as a move
   since the first name is gone. Without `--public` that removal fails the check, but now nothing does,
   which sits badly with rules 8 and 16.
2. **A parameter that's renamed and gets another default needs no `silent` line.** From
   `fn get(timeout: Int = 30)` to `fn get(wait: Int = 0)`, the heading gives both changes. But `get()`
   isn't shown, since the two count as different parameters, and a `callers` line gives exit 0.
3. **A removed type name isn't listed for implementers.** Remove `alias Id = Int`, and have
   `Store.get(id: Id)`, which is required, take an `Int`. Overrides that wrote `Id` stop compiling, yet
   it says "0 break implementers", and `callers type Id: removed` gives exit 0.
4. **An empty old listing passes,** with everything "added". So a failed export of it goes unnoticed.

These are settled already, and still behave as described. Accepting a lost parent for `callers` lets
through a call whose arguments swap in another overload. It's called harmless to narrow `make()` so
that `draw(make())` gets another default, to add an overload that's ambiguous for a caller's type
with two parents, or to add a `final` method to an open type.

A smaller thing: a name with a combining mark, such as `नमस्ते`, is refused with "expected `(`".

## 2027-01-07, at b04ae29
The code is as it was for the review above, so its findings stand. I looked where it didn't:
- About 100,000 random small releases with modules, moves, re-exports, wildcards and inherited
  methods, against a model of my own, with and without `--public`. Two thirds also had values of
  internal types that public functions return, and were run again beside an unrelated break and in
  another order. None panicked, and none that broke code passed. Without `--public`, none failed that
  broke nothing, and what `--unaccepted` printed was always enough.
- About 25 shapes of large release, chiefly overloads that are inherited or gathered by wildcards.
- By hand: keywords as names, odd defaults, and acceptances with a BOM, with CRLF or from a pipe.

### Bug 3. A new parent that silently swaps arguments is called harmless, unless some alias changes too
```text
# old.api                                      # new.api is the same, but for this line
type Person  type Firm  alias Id = Int
type Account: Person                           type Account: Firm
fn pay(who: Person, amount: Int, fee: Int)
fn pay(who: Firm, fee: Int, amount: Int)
```
**Right answer.** `pay(account, amount, fee)` still compiles, with the two swapped. NOTES.md says that
a new parent "is blamed if it lets in an old overload that a broken call runs into". So `type Account:
now inherits from Firm` is a `silent` break. README.md's limit lets a lost parent's acceptance cover
the call, but doesn't make the new parent harmless. In any case `Id`, which nothing uses, shouldn't
decide it.

**What it did.** It lists the new parent under HARMLESS, and `callers type Account: no longer inherits
from Person` gives exit 0. But with `alias Id = Text` in new.api, it shows the swap, and asks for
`silent type Account: now inherits from Firm`.

### Bug 4. Adding one method to a visitor takes minutes if its heirs each override one
```python
import sys  # python3 gen.py 300 > old.api; python3 gen.py 301 > new.api
nodes = [f"Node{i}" for i in range(int(sys.argv[1]))]
print(*(f"type {node}" for node in nodes))
print("open type Visitor {", *(f"fn visit(node: {node})" for node in nodes), "}")
for i in range(500):
    print(f"type Rule{i}: Visitor {{ fn visit(node: Node{i % 300}) }}")
```
**Right answer.** A new type and a new overload, both harmless, in a few seconds. The listing is a
linter's, with 800 methods in 36 KB. No two overloads share a parameter's type, so README.md's slow
cases don't apply. Without the rules it takes 0.4 seconds.

**What it did.** It took 149 seconds, and gave 502 harmless changes (see bug 6). With 100 rules it took
31. Comparing old.api with itself took 20.

### Bug 5. Adding one module takes minutes if wildcards gather its functions under shared names
```python
import sys  # python3 gen.py 1000 > old.api; python3 gen.py 1001 > new.api
for i in range(int(sys.argv[1])):
    print(f"module m{i}  type T{i}  fn encode(value: T{i}) -> Text  fn check(value: T{i})")
    print(f"module sdk  export m{i}.*")
```
**Right answer.** Six harmless changes, in seconds. There are 2,000 functions, and again no two
overloads share a parameter's type. With everything declared in `sdk` itself, it takes 8 seconds.

**What it did.** It gave those six after 191 seconds. With 500 modules it took 24.

### Bug 6. An inherited method's change is listed again for each heir that overrides another overload
```text
# old.api. In new.api, flush is false.
type Log { fn put(x: Int)  fn put(x: Text, flush: Bool = true) }
type FileLog: Log { fn put(x: Int) }
type NetLog: Log { fn put(x: Int) }
```
**Right answer.** One change, `fn Log.put(Text, Bool) (also FileLog.put and NetLog.put)`, as it is if
the heirs override nothing. NOTES.md says that a method "that several names lead to is listed once".

**What it did.** It said "3 changes: 3 break callers", and each needs its own acceptance.

### For the owner to decide
Each of these follows README.md or NOTES.md, and could hurt a user. I saw each one.

5. **A function that's meant to hide a wildcard's is never checked.** Start with `module v1 fn get(id:
   Int)` and `module v2 export v1.* fn get(id: Int)`. A module's own type would hide the other, but
   these become overloads, so no call of `v2.get` ever compiled, and nothing says so. Changing it to
   `fn get(id: Text, key: Text)` is then HARMLESS, with exit 0.
6. **A name can come to run another existing function, with exit 0.** From `fn digest(d: Text)` and
   `fn md5(d: Text)`, replace the first by `export md5 as digest`: that's "moved to md5". Moving
   `encrypt` and `decrypt` to another module, and re-exporting each under the other's name, is two
   harmless moves. And if `digest` re-exports `sha256(d: Any)`, adding `export md5 as digest` is a
   harmless "overload added", though it takes every call that passes a `Text`.
7. **Renaming a returned internal type hides every change to its methods.** Have `fn connect() ->
   _Conn` return `_Link`, which has lost `read()`, and whose `close(force: Bool = false)` now defaults
   to `true`. With `--public`, the one example is "there's no type named _Conn", which no user would
   meet, and its `callers` line gives exit 0. It's like bug 1, but these methods aren't compared at all.
8. **`--public` leaves out names such as `__len__`,** as the ticket's rule says. Removing that method
   from a public type gives "No changes", though a Python library's users rely on it.

Smaller things:
- If two overloads are equally like a new one, their order in the listing decides the headings, so
  reordering them can stop acceptances from matching. From `f(_: Int?)` and `f(_: Text)` to
  `f(_: Bool)`, the first is "changed" and the second "removed".
- A new parent gets an example for every function that it makes ambiguous. With 5,000 types that gain
  one, and 100 such functions, the report is 69 MB, and takes 1.2 GB of memory.
- If a listing's lines end in a lone carriage return, a comment at its top hides all the rest. Two such
  listings give "No changes".
