// Overrides that stop fitting because of a redefined alias or a lost parent.
import random { Rng }
import ./examples { example_lines }
import ./fixtures { changes_between, entries_between, expect_of }
import ./models/libraries/libraries { Body, Class, Declaration, Input, Library, Mention, Routine }
import ./models/libraries/printed { Entry }
import ./models/libraries/releases { Edit, edited, is_valid }
import ./models/libraries/uses { Use, every_respelled_implementer, harms }
import ./models/libraries/views { view_of }
import ./models/overloads/worlds { random_layers }

// Returns each change that breaks implementers, with the overrides in its examples.
fn found(old_text: Str, new_text: Str) -> List<Text> {
  changes_between(old_text, new_text).flat_map(change => {
    change.breaks_for(:implementers).map(each => {
      overrides = example_lines(each.example).filter_map(line => {
        copy (try line.strip_prefix("  override fn ")).trim_suffix(` { ... }`)
      })

      "{change.names[0]}: {overrides.join(", ")}"
    })
  })
}

fn found_under(methods: Str, old_types: Str, new_types: Str) -> List<Text> {
  rest = "  open type T \{ {methods} }"
  found(old_types + rest, new_types + rest)
}

test "an override may write an alias where the method doesn't, inside lists and optionals" {
  (was, now) = ("alias Ids = [Int]", "alias Ids = [Text]")
  expect found_under("fn f(a: [[Int]]?)", was, now) == ["Ids: f(a: [Ids]?)"]
  expect found_under("fn f(a: [Ids]?)", was, now) == ["Ids: f(a: [[Int]]?)"]
  expect found_under("fn f() -> [Int]", was, now) == ["Ids: f() -> Ids"]
  expect found_under("fn f(a: Int) -> [Any]  final fn g(a: Ids)", was, now) == []
}

test "an alias that becomes optional only breaks an override where that shows" {
  (was, now) = ("alias Id = Int", "alias Id = Int?")
  expect found_under("fn f(a: Id?) -> Any?", was, now) == []
  expect found_under("fn f() -> Any", was, now) == ["Id: f() -> Id"]
}

test "an alias of a result breaks overrides if it's narrowed, and not if it's widened" {
  types = "type Shape  type Circle: Shape  alias R = "
  expect found_under("fn f() -> R", types + "Shape", types + "Circle") == ["R: f() -> Shape"]
  expect found_under("fn f() -> R", types + "Circle", types + "Shape") == []
}

test "each alias or re-export that a method goes through is listed, and no other" {
  was = "alias A = B  export C as B  alias C = Int  alias D = Int  alias E = A"
  expect found_under("fn f(a: A)  fn g(a: A)", was, was.replace("Int", "Text"))
    == ["A: f(a: Int)", "B: f(a: Int)", "C: f(a: Int)"]
}

test "an alias is listed, though the method now spells out its new meaning" {
  expect found(
    `alias Id = Int  open type T { fn f(a: Id) }`,
    `alias Id = Text  open type T { fn f(a: Text) }`,
  ) == ["Id: f(a: Int)"]
}

test "an override that now fits another overload clashes with that one's own" {
  expect found_under("fn f(a: Int)  fn f(a: Text)", "alias Id = Int", "alias Id = Text")
    == ["Id: f(a: Id), f(a: Text)"]
}

test "a lost parent is only listed if an override returned the type for it" {
  common = "type Shape  type Saved  type Round: Shape  "
  (was, now) = (common + "type Dot: Round, Saved", common + "type Dot: Shape")
  expect found_under("fn f(a: Round) -> Shape  final fn g() -> Saved", was, now) == []
  expect found_under("fn f() -> [Saved?]", was, now) == ["Dot: f() -> [Dot]"]
  expect found_under("fn f() -> Shape", was, common + "alias Dot = Int") == ["Dot: f() -> Dot"]
}

test "a type isn't listed for an override that its method or its parent breaks in any spelling" {
  was = `alias Id = Int  open type T { fn f(a: Id) }`
  now = each("open type T", `open type T { final fn f(a: Id) }`, `type T { fn f(a: Id) }`)
  expect found(was, "alias Id = Text  " + now) is [only] and only.starts_with("T")
}

test "a method that's lost with its parent is listed for implementers by itself" {
  expect found(`type A { fn f() }  open type B: A`, `type A { fn f() }  open type B`)
    == ["B.f: f()"]
}

// The rest are random releases that redefine aliases and take away parents, under an open type's
// methods. The plain model says which implementers break, in every spelling.

// Each only mentions those before it. The first two are built in, and the last three are aliases.
const names: List<Text> = ["Any", "Int", "A", "B", "C", "D", "X", "Y", "Z"]
const first_alias = 6

fn random_mention(limit: Int, edit rng: Rng) -> Mention {
  Mention { name: names[rng.below(limit)], layers: random_layers(edit rng) }
}

fn random_alias(index: Int, edit rng: Rng) -> Body {
  target = random_mention(index, edit rng)
  if rng.chance(0.2) { :export(names[index], target.name) } else { :alias(names[index], target) }
}

fn random_method(edit rng: Rng) -> Routine {
  Routine {
    name: if rng.chance(0.7) { "f" } else { "g" },
    inputs: List.filled_by(rng.below(3), _ => {
      Input { label: none, type: random_mention(names.size, edit rng), default: none }
    }),
    returns: if rng.chance(0.3) { none } else { random_mention(names.size, edit rng) },
    modifier: ["", "", "required ", "final "][rng.below(4)],
  }
}

// It may have a mistake. The last declaration is the open type.
fn random_library(edit rng: Rng) -> Library {
  var bodies = List<Body>()
  for index in 2..names.size {
    bodies.push(
      if index >= first_alias {
        random_alias(index, edit rng)
      } else {
        :class(Class { name: names[index], parents: names[2..index].filter(_ => rng.chance(0.5)) })
      }
    )
  }

  methods = List.filled_by(1 + rng.below(3), _ => random_method(edit rng))
  bodies.push(:class(Class { name: "Open", is_open: true, methods }))
  Library { declarations: bodies.map(body => Declaration { module: "", body }) }
}

fn random_edit(library: Library, at: Int, parents_lost: Int, edit rng: Rng) -> Edit {
  body: Body = match library.declarations[at].body {
    :class(class) => {
      var parents = copy class.parents
      rng.shuffle(edit parents)
      :class(Class { ..class, parents: parents[min(parents_lost, parents.size)..] })
    }
    _ if rng.chance(0.2) => :class(Class { name: names[at + 2] })
    else => random_alias(at + 2, edit rng)
  }

  Edit { at, added: [Declaration { module: "", body }] }
}

fn is_listed(entries: [Entry], at: Int) -> Bool {
  entries.any(entry => entry.line.starts_with("type {names[at + 2]}:"))
}

fn broken(uses: [Use], was: Library, now: Library) -> List<Use> {
  (old_view, new_view) = (view_of(was), view_of(now))
  uses.filter(use => not harms(use, old_view, new_view).is_empty())
}

test "one change to a type is listed for implementers exactly when it breaks one" (seed: u64) {
  set_time_limit(120s)
  var rng = random.new(seed)
  for _ in 0..3 {
    was = random_library(edit rng)
    uses = every_respelled_implementer(view_of(was) catch _ { continue })
    for at in 0..names.size - 2 {
      now = edited(was, [random_edit(was, at, 1 + rng.below(3), edit rng)])
      if not is_valid(now) { continue }
      entries = entries_between(was, now).filter(entry => entry.section == :implementers)
      breaks_one = not broken(uses, was, now).is_empty()
      expect_of(was, now, is_listed(entries, at) == breaks_one and entries.is_empty() != breaks_one)
      expect_of(
        was,
        now,
        entries.all(each => each.line.starts_with("type ") and each.examples.size == 1),
      )
    }
  }
}

// An edit is the cause if an implementer breaks with it alone, and with all, but not with the rest.
test "of several changes to types, each is listed if it causes an implementer's break" (seed: u64) {
  set_time_limit(120s)
  var rng = random.new(seed)
  for _ in 0..5 {
    was = random_library(edit rng)
    places = List.filled_by(names.size - 2, at => at).filter(_ => rng.chance(0.4))
    edits = places.map(at => random_edit(was, at, 1, edit rng))
    now = edited(was, edits)
    if not is_valid(was) or not is_valid(now) { continue }

    entries = entries_between(was, now).filter(entry => entry.section == :implementers)
    shown = entries.flat_map(entry => entry.examples.map(example => example.use))
    uses = broken(every_respelled_implementer(view_of(was)), was, now)
    expect_of(was, now, broken(shown, was, now) == shown and entries.is_empty() == uses.is_empty())

    // An edit isn't a change if it leaves its type with the meaning and the ancestors that it had.
    for_callers = entries_between(was, now).filter(entry => entry.section == :callers)
    for at in places.filter(each => is_listed(for_callers, each)) {
      alone = edited(was, edits.filter(other => other.at == at))
      rest = edited(was, edits.filter(other => other.at != at))
      if not is_valid(alone) or not is_valid(rest) { continue }
      own = broken(uses, was, alone)
      if broken(own, was, rest) != own { expect_of(was, now, is_listed(entries, at)) }
    }
  }
}
