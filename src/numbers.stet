// Orders text that has numbers in it. A number stays as its digits, so none is too long to compare.

// The number that these digits spell.
pub spec fn value(digits: [u8]) -> Int {
  last = digits.last() else return 0
  10 * value(digits[..digits.size - 1]) + Int(last) - 48
}

pub const digit_bytes = ascii_set("0123456789")

pub type Digits = List<u8> where it.all(byte => byte.is_digit())

pub fn is_greater(a: Digits, b: Digits) -> Bool {
  claim result == (value(a) > value(b))

  // Lines the numbers up at their right ends, and looks for the leftmost place that differs.
  var sign = 0
  for place in reverse 0..max(a.size, b.size) {
    invariant sign == (value(above(a, place)) - value(above(b, place))).sign()

    if sign == 0 { sign = (digit_at(a, place) - digit_at(b, place)).sign() }
  }

  sign > 0
}

// Place 0 is the units.
fn digit_at(digits: Digits, place: Size) -> Int {
  claim 0 <= result <= 9

  if place < digits.size { Int(digits[digits.size - 1 - place]) - 48 } else { 0 }
}

spec fn above(digits: [u8], places: Int) -> [u8] {
  digits[..(digits.size - places).clamp(0, digits.size)]
}

pub type NaturalKey = List<(u8, Int, List<u8>)>

// A sort key that ignores ASCII case and leading zeros, and puts "op9" before "op10".
pub fn natural_key(text: Str) -> NaturalKey {
  var key: NaturalKey = []
  for run in text.bytes.chunks_by(byte => byte.is_digit()) {
    if run[0].is_digit() {
      digits = run[run.skip(0, "0")..]
      key.push(('0', digits.size, copy digits))
    } else {
      key.push((run[0].lower_ascii(), 0, run.lower_ascii()))
    }
  }

  key
}

expect natural_key("op9_b") < natural_key("OP10_a")
expect natural_key("op007") == natural_key("Op7")

test "the natural order of two numbers is their own" (a: u64, b: u64) {
  expect (natural_key("r{a}.nc") < natural_key("r00{b}.nc")) == (a < b)
}
