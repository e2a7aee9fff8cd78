// An inherited method's change, when its heirs have overloads of their own.
import random { Rng }
import ./changes { Change }
import ./examples { example_lines }
import ./fixtures { changes_between, harm_of, modeled_call, verdicts, verdicts_between }
import ./models/overloads/rules { harms_implementers, harms_to, harms_to_callers }
import ./models/overloads/worlds {
  Overload, World, change_overloads, give_roles, next_release, random_world,
}

// Returns each change's verdict, followed by the calls that it's shown with.
fn listed(old_text: Str, new_text: Str) -> List<Text> {
  changes_between(old_text, new_text).flat_map(change => {
    calls = change.breaks_for(:callers).map(found => copy example_lines(found.example)[1].trim())
    verdicts([copy change]) + calls
  })
}

test "a change that's listed once keeps a broken call that only one heir has" {
  was = "type Shape  type Saved  type Shown  type Dot: Shape, Shown  type Page: Saved, Shown  "
    + `type Log { fn put(x: Shape) }  type FileLog: Log { fn put(x: Saved) }  `
    + `type NetLog: Log { fn put(x: Shape) }  type TapeLog: FileLog { fn put(x: Int) }`
  expect listed(was, was.replace(`type Log { `, `type Log { fn put(x: Shown) `)) == [
    "[callers] fn Log.put(Shown) (also FileLog.put, NetLog.put and 1 more): overload added",
    "log.put(dot)",
    "filelog.put(page)",
  ]
}

test "an heir stays apart if the change has another heading for it, or other kinds of break" {
  heir = `  type Heir: Log { fn put(x: Text) }`
  expect verdicts_between("type Log" + heir, `type Log { fn put() }` + heir)
    == ["[harmless] fn Heir.put(): overload added", "[harmless] fn Log.put(): added"]

  was = `open type Log { fn put(x: Int) }` + heir
  expect verdicts_between(was, was.replace("Int", "Bool")) == [
    "[callers] fn Heir.put(Int): parameter x is changed from Int to Bool",
    "[callers, implementers] fn Log.put(Int): parameter x is changed from Int to Bool",
  ]
}

test "two types' own methods are listed apart, though they change alike" {
  was = `type A { fn put(x: Int) }  type B: A { fn put(x: Int) }`
  expect changes_between(was, was.replace("Int", "Any")).map(change => change.names.size) == [1, 1]
}

// The rest are random methods. The plain model says what breaks for each heir.

// Each generated seed is used for this many libraries.
const rounds = 5

// The world's overloads are those of Log, and `heirs` has those that each heir lists itself.
fn listing(world: World, heirs: [List<Overload>]) -> Text {
  var text = world.types_written()
  for index, own in heirs {
    text.add("open type Heir{index}: Log \{ {own.map(each => each.written()).join("")} }\n")
  }

  text + "open type Log \{ {world.overloads_written()} }"
}

fn changes_with(heirs: [List<Overload>], was: World, now: World) -> List<Change> {
  changes_between(listing(was, heirs), listing(now, heirs))
}

fn next_overloads(was: World, edit rng: Rng) -> World {
  World { ..next_release(was, edit rng), parents: was.parents }
}

test "overriding overloads that don't change makes no difference to the headings" (seed: u64) {
  set_time_limit(120s)
  var rng = random.new(seed)
  for _ in 0..rounds * 4 {
    var was = random_world(edit rng)
    give_roles(edit was, edit rng, 0.5)
    now = next_overloads(was, edit rng)
    unchanged = was.overloads.filter(each => now.overloads.has(each))
    heirs = List.filled_by(3, _ => unchanged.filter(_ => rng.chance(0.5)))
    expect verdicts(changes_with(heirs, was, now))
      == verdicts(changes_with(heirs.map(_ => List<Overload>()), was, now))
  }
}

fn seen_by_heir(world: World, own: [Overload]) -> World {
  inherited = world.overloads.filter(each => {
    not World { ..world, overloads: own + [each] }.has_duplicates()
  })

  World { ..world, overloads: own + inherited }
}

test "each heir is listed for just the ways that it breaks, with a call that shows each" (
  seed: u64,
) {
  set_time_limit(120s)
  var rng = random.new(seed)
  for _ in 0..rounds {
    was = random_world(edit rng)
    now = next_overloads(was, edit rng)
    heirs = List.filled_by(3, _ => {
      var varied = if rng.chance(0.5) { copy was } else { copy now }
      change_overloads(edit varied, edit rng)
      varied.overloads.last_items(1).map(each => copy each)
    })

    changes = changes_with(heirs, was, now)
    for index, own in heirs {
      (before, after) = (seen_by_heir(was, own), seen_by_heir(now, own))
      listed = changes.filter(change => change.names.has("Heir{index}.f"))
      shown = listed.flat_map(change => change.breaks_for(:callers)).filter(found => {
        harms_to(modeled_call(found), before, after).has(harm_of(found.problem))
      })

      harms = harms_to_callers(before, after)
      expect Set.of(shown.map(found => harm_of(found.problem))) == harms
      expect listed.all(change => change.breaks_for(:callers).is_empty()) == harms.is_empty()
      expect listed.any(change => not change.breaks_for(:implementers).is_empty())
        == harms_implementers(before, after)
    }
  }
}
