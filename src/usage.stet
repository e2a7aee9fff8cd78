// Code that uses a library, and whether it works with a listing. The rest of the program only
// proposes such code. This module alone decides whether it breaks.
import ./api { Api }
import ./types { Type }

// Names in code are looked up afresh in each listing.
pub type Code =
  | mention(Text)                          // declares a variable of this type
  | conversion(given: Type, wanted: Type)  // uses a value of one type as another

pub type Problem = unknown_type(Text) | no_conversion(given: Type, wanted: Type)

pub type Audience = callers | implementers

// Only `breaks_in` makes one, so there's no break without an example.
pub type Break { pub readonly example: Code, pub readonly problem: Problem }

pub fn Break.audience(self) -> Audience {
  match @example {
    :mention(_) | :conversion(_, _) => :callers
  }
}

// Returns what goes wrong with code that worked with the old listing, once it has the new one.
pub fn breaks_in(code: Code, old_api: Api, new_api: Api) -> List<Break> {
  if not problems(code, old_api).is_empty() { return [] }
  problems(code, new_api).map(problem => Break { example: code, problem })
}

// Returns the reasons that the code doesn't compile.
pub fn problems(code: Code, api: Api) -> List<Problem> {
  if code.types().first_where(each => not api.types.knows(each)) is some(unknown) {
    return [:unknown_type(unknown.core() else panic("every listing knows `none`"))]
  }

  match code {
    :mention(_) => []
    :conversion(given, wanted) => {
      if api.types.converts(given, wanted) { [] } else { [:no_conversion(given, wanted)] }
    }
  }
}

// Returns the types that the code spells out.
fn Code.types(self) -> List<Type> {
  match self {
    :mention(name) => [:named(name)]
    :conversion(given, wanted) => [given, wanted]
  }
}
