// The rules in NOTES.md, tried on whole random libraries and compared with the plain model.
import random
import ./api { Api }
import ./compare { compare }
import ./fixtures { versions_of }
import ./libraries { Library }
import ./releases { edited, is_valid, random_edit, random_library }

// Each generated seed is used for this many libraries.
const rounds = 5

fn is_accepted(library: Library) -> Bool {
  _ = Api.read(library.written()) catch _ { return false }
  true
}

test "a listing is refused exactly when it has a mistake" (seed: u64) {
  set_time_limit(120s)
  var rng = random.new(seed)
  for _ in 0..rounds {
    library = random_library(edit rng)
    for _ in 0..10 {
      next = edited(library, [random_edit(library, edit rng)])
      expect (is_accepted(next), next.written()) == (is_valid(next), next.written())
    }
  }
}

test "a whole library compared with itself yields no changes, in any order" (seed: u64) {
  set_time_limit(120s)
  var rng = random.new(seed)
  for _ in 0..rounds {
    var library = random_library(edit rng)
    in_order = library.written()
    rng.shuffle(edit library.declarations)
    expect compare(versions_of(in_order, library.written())) == []
  }
}
