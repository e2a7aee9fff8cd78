// What a comparison finds.
import ./api { Callee }
import ./types { Type }
import ./usage { Audience, Break }
import ./versions { Versions }

// What happened to one type, or to one overload. It's harmless if it has no breaks.
pub data Change {
  subject: Subject,
  names: List<Text>,  // every name that leads to it, with the main one first
  details: List<Detail>,
  breaks: List<Break> = [],
}

pub type Subject = type | function(parameter_list: Text)

pub type Detail =
  | added
  | removed
  | moved(to: Text)
  | redirected(to: Text, from: Text)
  // a type's lost ancestors, or an alias's old meaning
  | stands_for(meaning: Type, lost: List<Type>)
  | split_from(Type)
  | lost_ancestor(Text)
  | gained_parent(Text)
  | opened
  | closed
  | overload_added
  | overload_removed
  | requirement_added
  | altered(description: Text)
  | types_changed

pub spec fn are_real(breaks: [Break], versions: Versions) -> Bool {
  every found in breaks { found.is_real(versions.old, versions.new) }
}

pub spec fn have_real_breaks(changes: [Change], versions: Versions) -> Bool {
  every change in changes { are_real(change.breaks, versions) }
}

// A function is only called removed if its name leads to nothing any more, and an overload only if
// its name leads to fewer than it did.
pub spec fn is_true_of(details: [Detail], callee: Callee, versions: Versions) -> Bool {
  (was, now) = (versions.old.listed(callee).size, versions.new.listed(callee).size)
  (not details.has(:removed) or (was > 0 and now == 0))
    and (not details.has(:overload_removed) or was > now)
}

pub spec fn Change.removes_only_what_is_gone(self, versions: Versions) -> Bool {
  @subject == :type or every name in @names {
    any callee: Callee {
      callee.full_name() == name and is_true_of(@details, callee, versions)
    }
  }
}

pub fn Change.is_harmless(self) -> Bool { @breaks.is_empty() }

pub fn Change.breaks_for(self, audience: Audience) -> List<Break> { audience.breaks_among(@breaks) }

// Returns the place that it has moved to, if it has.
pub fn Change.destination(self) -> Text? {
  [:moved(to), ..] = @details else return none
  to
}

// Returns the ancestors that the change takes from its type, or an alias's old meaning.
pub fn Change.lost_types(self) -> List<Type> {
  match @details {
    [:lost_ancestor(ancestor)] => [:named(ancestor)]
    [:split_from(meaning)] => [meaning]
    [:stands_for(_, lost)] => lost
    else => []
  }
}

pub fn Change.description(self) -> Text {
  title = match @subject {
    :type => "type {@names[0]}"
    :function(parameter_list) => "fn {@names[0]}{parameter_list}"
  }

  also = match @names {
    [_] => ""
    [_, a] => " (also {a})"
    [_, a, b] => " (also {a} and {b})"
    else => " (also {@names[1]}, {@names[2]} and {@names.size - 3} more)"
  }

  "{title}{also}: {@details.map(detail => detail.description()).join("; ")}"
}

fn Detail.description(self) -> Text {
  match self {
    :added => "added"
    :removed => "removed"
    :moved(to) => "moved to {to}, and still reachable by this name"
    :redirected(to, from) => "now leads to {to} in place of {from}"
    :stands_for(meaning, _) => "now stands for {meaning.spelling()}"
    :split_from(target) => "no longer the same type as {target.spelling()}"
    :lost_ancestor(ancestor) => "no longer inherits from {ancestor}"
    :gained_parent(parent) => "now inherits from {parent}"
    :opened => "now open to implementers"
    :closed => "no longer open to implementers"
    :overload_added => "overload added"
    :overload_removed => "overload removed"
    :requirement_added => "added as a required method"
    :altered(description) => description
    :types_changed => "unchanged, but the types that it takes are related differently"
  }
}
