// Which of two revisions is the later.
import ./numbers { Digits, is_greater, natural_key, value }

pub type Revision =
  | unmarked
  | numbered(number: Digits, minor: Text)  // In "2.10" and "2b", the minor part follows the 2.
  | lettered(Text)                         // in capitals

// Returns none for a letter against a number, since shops differ over which series comes first.
pub fn Revision.is_later_than(self, other: Revision) -> Bool? {
  // Revision ten is later than revision nine, and so on for any two numbers.
  claim if self is :numbered(a, _) and other is :numbered(b, _) and value(a) != value(b) {
    result == (value(a) > value(b))
  }

  match (self, other) {
    (:unmarked, _) => false
    (_, :unmarked) => true
    (:numbered(a, a_minor), :numbered(b, b_minor)) =>
      is_greater(a, b) or (not is_greater(b, a) and natural_key(a_minor) > natural_key(b_minor))
    (:lettered(a), :lettered(b)) => (a.size, a) > (b.size, b)
    (:numbered(_, _), :lettered(_)) | (:lettered(_), :numbered(_, _)) => none
  }
}
