// A change to a function or a method, with what's needed until its blame is settled and its heirs
// are merged. Only the change itself goes on to the report.
import ./changes { Change, are_real }
import ./types { Type }
import ./usage { Break }
import ./versions { Versions }

pub data Draft { change: Change, captures: List<Capture>, callable: Callable }

// A method has its full names where it was declared, and where it is.
pub type Callable = function | method(declared_as: List<Text>)

// A broken call that a change to a type may be to blame for, through one of these conversions or
// links.
pub data Capture { found: Break, conversions: List<Conversion>, links: List<Link> }

// It works in just one of the listings, and bears on where the argument at this index goes.
pub data Conversion { argument: Int, given: Type, wanted: Type }

// Whether it newly works, even if every alias keeps its old meaning.
pub fn Conversion.is_gained(self, versions: Versions) -> Bool {
  not versions.old.types.converts(@given, @wanted)
    and versions.new.types.converts(
      versions.without_aliases(@given),
      versions.without_aliases(@wanted),
    )
}

// A new declared type and its new parent, which make a call's new target beat another overload.
pub data Link { heir: Text, parent: Text }

pub spec fn have_real_calls(captures: [Capture], versions: Versions) -> Bool {
  every capture in captures { capture.found.is_real(versions.old, versions.new) }
}

pub spec fn Draft.is_real(self, versions: Versions) -> Bool {
  are_real(@change.breaks, versions) and have_real_calls(@captures, versions)
}

pub spec fn are_all_real(drafts: [Draft], versions: Versions) -> Bool {
  every draft in drafts { draft.is_real(versions) }
}
