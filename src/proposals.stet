// Proposes the calls to try for one old overload. It has far too many to try them all: each
// parameter may be passed by position, passed by label or left out, with any subtype. So calls are
// built a parameter at a time, and of those that leave the overloads in the same standing, only
// the first is kept. However they go on, they'd end with the same targets in both listings.
//
// A type is only blamed for a call that passes it, or one like it. So each standing also keeps a
// call for each argument that the changes to types have let into an overload.
import ./calls { Argument, destination }
import ./listing { Function, Parameter }
import ./samples { Reach, Rival, samples_of }
import ./subtypes { Subtypes }
import ./types { Type }
import ./versions { Side, Versions }

type Contender { function: read Function, side: Side }

// All that the rest of a call's outcome can depend on. An Int in a list is a contender's index.
data Standing {
  positional: Int = 0,                   // how many arguments went by position
  alive: List<Int>,                      // those that take the call so far
  not_as_narrow: List<(Int, Int)> = [],  // the first wants a type that the second doesn't accept
  other_default: List<Int> = [],         // those that fill in a different default
  lost_at: Int? = none,                  // where the last new one dropped out, to vary the examples
  kept_for: (Int, Argument)? = none,     // a newly accepted argument, by its parameter's position
}

// One way to pass a parameter. For each contender, it has the position that the argument goes to,
// or none if that contender doesn't accept it.
data Passing { argument: Argument, positions: List<Int?>, is_newly_accepted: Bool }

// Returns the arguments of calls that `target`, one of `olds`, accepts. The simplest come first.
pub fn calls_to_try(
  target: Function,
  olds: [Function],
  news: [Function],
  subtypes: Subtypes,
  versions: Versions,
  reach: Reach = :lasting,
) -> List<List<Argument>> {
  var contenders = List<Contender>()
  for function in olds { contenders.push(Contender { function, side: :old }) }
  for function in news { contenders.push(Contender { function, side: :new }) }

  var calls = Map<Standing, List<Argument>>()
  calls[Standing { alive: List.filled_by(contenders.size, index => index) }] = []
  for position, parameter in target.parameters {
    labels: List<Text?> = if parameter.label is none { [none] } else { [none, parameter.label] }
    passings = labels.flat_map(label => {
      ways_to_pass(parameter.type, position, label, contenders, subtypes, versions, reach)
    })

    var longer = Map<Standing, List<Argument>>()
    for standing, arguments in calls {
      if parameter.default is not none {
        next = standing.without(parameter, contenders).settled(position, contenders)
        if not longer.has(next) { longer[next] = arguments }
      }

      for passing in passings {
        if passing.argument.label is none and standing.positional < position { continue }
        var next =
          standing.with_argument(passing, contenders, versions).settled(position, contenders)
        if not longer.has(next) { longer[next] = arguments + [passing.argument] }

        if passing.is_newly_accepted and next.kept_for is none {
          next.kept_for = (position, passing.argument)
          if not longer.has(next) { longer[next] = arguments + [passing.argument] }
        }
      }
    }

    calls = longer
  }

  Set.of(calls.values())
    .keys()
    .sorted_by(call => (call.size, call.count(argument => argument.label is not none)))
}

fn ways_to_pass(
  declared: Type,
  position: Int,
  label: Text?,
  contenders: [Contender],
  subtypes: Subtypes,
  versions: Versions,
  reach: Reach,
) -> List<Passing> {
  destinations = contenders.map(contender => destination(contender.function, position, label))
  rivals = List.filled_by(contenders.size, index => {
    contender = contenders[index]
    destinations[index].map(at => Rival { wanted: contender.wants(at), side: contender.side })
  })

  present = rivals.filter_map(rival => rival)
  samples = samples_of(declared, present, reach, subtypes, versions)
  samples.map(sample => Passing {
    argument: Argument { label, type: sample },
    positions: List.filled_by(contenders.size, index => {
      if rivals[index] is some(rival) and rival.accepts(sample, versions) {
        destinations[index]
      } else {
        none
      }
    }),
    is_newly_accepted: present.any(rival => rival.newly_accepts(sample, versions)),
  })
}

fn Contender.wants(self, position: Int) -> read Type { @function.parameters[position].type }

fn Standing.with_argument(
  self,
  passing: Passing,
  contenders: [Contender],
  versions: Versions,
) -> Standing {
  var takers = List<(Int, Int)>()
  for index in @alive {
    if passing.positions[index] is some(at) and at >= @positional { takers.push((index, at)) }
  }

  var next = Standing { ..self, alive: takers.map(taker => taker.0) }
  if passing.argument.label is none { next.positional += 1 }
  for (a, a_position) in takers {
    for (b, b_position) in takers {
      if a == b or contenders[a].side != contenders[b].side { continue }
      types = versions.types(contenders[a].side)
      if not types.converts(contenders[a].wants(a_position), contenders[b].wants(b_position)) {
        next.not_as_narrow.push((a, b))
      }
    }
  }

  next
}

// Only a label that both have needs noting. Where either has `_`, a call that both take leaves the
// parameter out exactly when it has too few arguments by position, and `positional` says that.
fn Standing.without(self, parameter: Parameter, contenders: [Contender]) -> Standing {
  label = parameter.label else return self
  var next = Standing { ..self, alive: [] }
  for index in @alive {
    contender = contenders[index]
    if contender.function.position_of(label) is some(at) and at >= @positional {
      theirs = contender.function.parameters[at]
      if theirs.default is none { continue }
      if contender.side == :new and not parameter.has_default_of(theirs) {
        next.other_default.push(index)
      }
    }

    next.alive.push(index)
  }

  next
}

// Forgets the contenders that have dropped out, so that equal standings compare equal.
fn Standing.settled(take self, position: Int, contenders: [Contender]) -> Standing {
  alive = Set.of(@alive)
  pairs = Set.of(@not_as_narrow).filter(((a, b)) => alive.has(a) and alive.has(b))
  is_lost = @alive.all(index => contenders[index].side == :old)
  Standing {
    positional: @positional,
    not_as_narrow: pairs.keys().sorted(),
    other_default: @alive.filter(index => @other_default.has(index)),
    lost_at: if is_lost { @lost_at else position } else { none },
    kept_for: @kept_for,
    alive: @alive,
  }
}
