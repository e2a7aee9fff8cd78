// A parameter's default, and when two are the same. Numbers stay as digits, so none is rounded.

// `==` tells spellings apart, so use `is_same_as` to compare what callers get.
pub data Default {
  spelling: Text,
  is_float: Bool = false,  // whether its parameter is a Float or a Float?, once that's looked up
}

pub fn Default.is_same_as(self, other: Default) -> Bool {
  claim if @spelling == other.spelling { result }

  // Two defaults with different values are never taken for the same, however many digits they have.
  claim if result and @spelling != other.spelling { has_same_digits(@spelling, other.spelling) }

  if @spelling == other.spelling { return true }
  if not is_plain_decimal(@spelling) or not is_plain_decimal(other.spelling) { return false }

  (whole, fraction) = @spelling.cut('.')
  (other_whole, other_fraction) = other.spelling.cut('.')
  if (fraction is none) != (other_fraction is none) and not (@is_float and other.is_float) {
    return false
  }

  whole == other_whole and differ_only_in_last_zeros(fraction else "", other_fraction else "")
}

fn is_plain_decimal(spelling: Str) -> Bool {
  (whole, fraction) = spelling.trim_prefix("-").cut('.')
  is_digits(whole) and if fraction is some(digits) { is_digits(digits) } else { true }
}

fn is_digits(text: Str) -> Bool {
  not text.is_empty() and text.bytes.all(byte => byte.is_digit())
}

fn differ_only_in_last_zeros(a: [u8], b: [u8]) -> Bool {
  claim result == every place: Int { digit_at(a, place) == digit_at(b, place) }

  for place in 0..max(a.size, b.size) {
    if (a.get(place) else '0') != (b.get(place) else '0') { return false }
  }

  true
}

// Both are plain decimals, with the same sign and whole part, and the same digit in every place.
spec fn has_same_digits(a: Str, b: Str) -> Bool {
  is_plain_decimal(a)
    and is_plain_decimal(b)
    and a.cut('.').0 == b.cut('.').0
    and every place: Int {
      digit_at(a.cut('.').1 else "", place) == digit_at(b.cut('.').1 else "", place)
    }
}

spec fn digit_at(fraction: [u8], place: Int) -> u8 {
  if 0 <= place < fraction.size { fraction[place] } else { '0' }
}
