// Helpers that the other tests share.
import ./api { Api }
import ./calls { Argument }
import ./changes { Change }
import ./compare { compare }
import ./examples { example_lines }
import ./listing { Mistake }
import ./models/libraries/libraries { Library }
import ./models/libraries/printed { Entry, read_report }
import ./models/overloads/rules { Harm, Passed, every_type }
import ./parser
import ./report { report }
import ./review { Review }
import ./types { Type }
import ./usage { Audience, Break, Problem }
import ./versions { Versions }

// Reads a type in the listing notation, or `none`.
pub fn spelled(text: Str) -> Type {
  if text == "none" { :none_literal } else { parser.parse("alias T = {text}").aliases[0].target }
}

// Reads arguments such as `Circle, by: Int`.
pub fn arguments_in(text: Str) -> List<Argument> {
  if text.is_empty() { return [] }
  text.split(',').list().map(part => match part.trim().cut(':') {
    (label, some(written)) => Argument { label, type: spelled(written.trim()) }
    (written, none) => Argument { type: spelled(written) }
  })
}

pub fn mistake_in(listing: Str) -> Mistake? {
  _ = Api.read(listing) catch mistake { return mistake }
  none
}

pub fn is_accepted(listing: Str) -> Bool { mistake_in(listing) is none }

pub fn refusal(listing: Str) -> Text { mistake_in(listing)?.message else "accepted" }

pub fn versions_of(old_text: Str, new_text: Str) -> Versions {
  Versions.of(Api.read(old_text), Api.read(new_text))
}

pub fn changes_between(old_text: Str, new_text: Str) -> List<Change> {
  compare(versions_of(old_text, new_text))
}

// Returns a line for each change, which starts with whom it breaks.
pub fn verdicts(changes: [Change]) -> List<Text> {
  changes.map(change => {
    broken = Audience.all.filter(each => not change.breaks_for(each).is_empty())
    verdict = if broken.is_empty() { "harmless" } else { broken.map(each => each.name).join(", ") }
    "[{verdict}] {change.description()}"
  })
}

pub fn verdicts_between(old_text: Str, new_text: Str) -> List<Text> {
  verdicts(changes_between(old_text, new_text))
}

// Returns each call that's shown as still compiling, after the name that it's listed under.
pub fn silent_calls(old_text: Str, new_text: Str) -> List<Text> {
  changes_between(old_text, new_text).flat_map(change => {
    change.breaks
      .filter(each => each.problem.is_silent())
      .map(each => "{change.names[0]}: {example_lines(each.example)[1].trim()}")
  })
}

// Returns the report that's printed when nothing is accepted.
pub fn report_of(changes: [Change]) -> Text { report(Review.of(changes, [])) }

// A listing's text, or a model's library, which is only written out when it's needed.
pub trait Listed { listing(self) -> Text }

pub Text is Listed {
  fn listing(self) -> Text { copy self }
}

pub Library is Listed {
  fn listing(self) -> Text { @written() }
}

fn report_between<T: Listed>(was: T, now: T) -> Text {
  report_of(changes_between(was.listing(), now.listing()))
}

// Returns the report as its reader would understand it.
pub fn entries_between<T: Listed>(was: T, now: T) -> List<Entry> {
  read_report(report_between(was, now))
}

// Shows the release and its report on a failure, since a seed says little.
pub fn expect_of<T: Listed>(was: T, now: T, holds: Bool, about: Str = "") {
  if not holds {
    Console.print("{about}\n{was.listing()}\n=>\n{now.listing()}\n{report_between(was, now)}")
  }

  expect holds
}

// Returns an example's arguments as the plain model has them.
pub fn modeled_call(found: Break) -> List<Passed> {
  :call(call) = found.example else panic("only calls can break here")
  call.arguments.map(argument => {
    type = every_type().first_where(each => each.written() == argument.type.spelling())
    expect type is not none or argument.type == :none_literal
    Passed { label: argument.label, type }
  })
}

pub fn harm_of(problem: Problem) -> Harm {
  match problem {
    :unknown_function(_) | :refused(..) | :no_overload => :no_target
    :ambiguous(_) => :ambiguous
    :wrong_result(..) => :wrong_result
    :other_default(..) | :other_parameter(..) => :other_meaning
    else => panic("only calls can break here")
  }
}
