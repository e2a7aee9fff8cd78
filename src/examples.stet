// Writes out a break for a reader: the code, and why it stops working.
import ./usage { Code, Problem }

pub fn example_lines(code: Code) -> List<Text> {
  match code {
    :mention(name) => ["fn example(value: {name}) \{}"]
    :conversion(given, wanted) => {
      ["fn example(value: {given.spelling()}) -> {wanted.spelling()} \{ return value }"]
    }
  }
}

// Completes "This stops working, because".
pub fn reason(problem: Problem) -> Text {
  match problem {
    :unknown_type(name) => "there's no type named {name}"
    :no_conversion(given, wanted) => "{given.spelling()} doesn't convert to {wanted.spelling()}"
  }
}
