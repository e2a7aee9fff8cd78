// Random methods, with heirs that have overloads of their own.
import random { Rng }
import ./changes { Change }
import ./compare { compare }
import ./fixtures { harm_of, modeled_call, verdicts, versions_of }
import ./model { harms_implementers, harms_to, harms_to_callers }
import ./worlds { Overload, World, change_overloads, give_roles, next_release, random_world }

// Each generated seed is used for this many libraries.
const rounds = 5

// The world's overloads are those of Log, and `heirs` has those that each heir lists itself.
fn listing(world: World, heirs: [List<Overload>]) -> Text {
  var text = world.types_written()
  for index, own in heirs {
    text.add("open type Heir{index}: Log \{ {own.map(each => each.written()).join("")} }\n")
  }

  text + "open type Log \{ {world.overloads_written()} }"
}

fn changes_with(heirs: [List<Overload>], was: World, now: World) -> List<Change> {
  compare(versions_of(listing(was, heirs), listing(now, heirs)))
}

fn next_overloads(was: World, edit rng: Rng) -> World {
  World { ..next_release(was, edit rng), parents: was.parents }
}

test "overriding overloads that don't change makes no difference to the headings" (seed: u64) {
  set_time_limit(120s)
  var rng = random.new(seed)
  for _ in 0..rounds * 4 {
    var was = random_world(edit rng)
    give_roles(edit was, edit rng, 0.5)
    now = next_overloads(was, edit rng)
    unchanged = was.overloads.filter(each => now.overloads.has(each))
    heirs = List.filled_by(3, _ => unchanged.filter(_ => rng.chance(0.5)))
    expect verdicts(changes_with(heirs, was, now))
      == verdicts(changes_with(heirs.map(_ => List<Overload>()), was, now))
  }
}

fn seen_by_heir(world: World, own: [Overload]) -> World {
  inherited = world.overloads.filter(each => {
    not World { ..world, overloads: own + [each] }.has_duplicates()
  })

  World { ..world, overloads: own + inherited }
}

test "each heir is listed for just the ways that it breaks, with a call that shows each" (
  seed: u64,
) {
  set_time_limit(120s)
  var rng = random.new(seed)
  for _ in 0..rounds {
    was = random_world(edit rng)
    now = next_overloads(was, edit rng)
    heirs = List.filled_by(3, _ => {
      var varied = if rng.chance(0.5) { copy was } else { copy now }
      change_overloads(edit varied, edit rng)
      varied.overloads.last_items(1).map(each => copy each)
    })

    changes = changes_with(heirs, was, now)
    for index, own in heirs {
      (before, after) = (seen_by_heir(was, own), seen_by_heir(now, own))
      listed = changes.filter(change => change.names.has("Heir{index}.f"))
      shown = listed.flat_map(change => change.breaks_for(:callers)).filter(found => {
        harms_to(modeled_call(found), before, after).has(harm_of(found.problem))
      })

      harms = harms_to_callers(before, after)
      expect Set.of(shown.map(found => harm_of(found.problem))) == harms
      expect listed.all(change => change.breaks_for(:callers).is_empty()) == harms.is_empty()
      expect listed.any(change => not change.breaks_for(:implementers).is_empty())
        == harms_implementers(before, after)
    }
  }
}
