// What a comparison finds.
import ./types { Type }
import ./usage { Audience, Break }

// What happened to one type, or to one overload. It's harmless if it has no breaks.
pub data Change { subject: Subject, name: Text, details: List<Detail>, breaks: List<Break> = [] }

pub table Subject | keyword: Str {
  type            | "type"
  function        | "fn"
}

pub type Detail =
  | added
  | removed
  | moved(to: Text)
  | stands_for(Type)
  | split_from(Type)
  | lost_ancestor(Text)
  | gained_parent(Text)

pub fn Change.is_harmless(self) -> Bool { @breaks.is_empty() }

pub fn Change.breaks_for(self, audience: Audience) -> List<Break> {
  @breaks.filter(each => each.audience() == audience)
}

pub fn Change.description(self) -> Text {
  "{@subject.keyword} {@name}: {@details.map(detail => detail.description()).join("; ")}"
}

fn Detail.description(self) -> Text {
  match self {
    :added => "added"
    :removed => "removed"
    :moved(to) => "moved to {to}, and still reachable by this name"
    :stands_for(meaning) => "now stands for {meaning.spelling()}"
    :split_from(target) => "no longer the same type as {target.spelling()}"
    :lost_ancestor(ancestor) => "no longer inherits from {ancestor}"
    :gained_parent(parent) => "now inherits from {parent}"
  }
}
