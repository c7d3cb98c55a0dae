fn numbered(digits: Str, minor: Str = "") -> Revision { :numbered(copy digits.bytes, minor) }

fn lettered(capitals: Str, minor: Str = "") -> Revision { :lettered(capitals, minor) }

fn is_rising(series: [Revision]) -> Bool {
  for i, a in series {
    for j, b in series {
      if a.is_later_than(b) != (i > j) { return false }
    }
  }

  true
}

test "numbered revisions rise by value, however long they are" {
  expect is_rising([
    :unmarked,
    numbered("0"),
    numbered("009"),
    numbered("10"),
    numbered("10", ".9"),
    numbered("10", ".10"),
    numbered("11", "a"),
    numbered("11", "B"),
    numbered("9".repeat(40)),
    numbered("1" + "0".repeat(40)),
  ])
}

test "lettered revisions go on from Z to AA" {
  expect is_rising([
    :unmarked,
    lettered("A"),
    lettered("A", "9"),
    lettered("A", "10"),
    lettered("Z"),
    lettered("AA"),
  ])
}

test "leading zeros make no difference" {
  expect numbered("09").is_later_than(numbered("9")) == false
  expect numbered("9").is_later_than(numbered("09")) == false
}

test "a letter and a number have no order" {
  expect numbered("2").is_later_than(lettered("A")) is none
  expect lettered("A").is_later_than(numbered("2")) is none
}

fn revision_in(stem: Str) -> Revision? { find_mark(stem)?.revision }

test "the usual ways to write revision ten" {
  stem = each("4471_rev10", "4471 Rev. 10", "4471R10", "copeRev10", "cope-v10-lh", "(revision 10)")
  expect revision_in(stem) == numbered("10")
}

test "letters and minor parts" {
  expect revision_in("4471_revb") == lettered("B")
  expect revision_in("4471_REV_AB") == lettered("AB")
  expect revision_in(each("REVEL", "Revel", "rev el")) == lettered("EL")
  expect revision_in("4471_revB2") == lettered("B", "2")
  expect revision_in("4471_r2.10_cope") == numbered("2", ".10")
  expect revision_in("4471_r2b_cope") == numbered("2", "b")
  expect revision_in("4471_r2cope") == numbered("2")
}

test "the strongest mark wins, and then the last" {
  expect revision_in("rev3_R5_ball") == numbered("3")
  expect revision_in("R5_ball_r3") == numbered("3")
}

test "ordinary words aren't revisions" {
  expect revision_in(each("cover10", "Tür2", "arm_R_4471", "reverse", "REVIII", "rev", "")) is none
}

test "any number is read back whole" (number: u64) {
  expect revision_in("4471_r{number}_cope") == numbered("{number}")
}

type Endings = List<(Letter, Bool)> where it.size <= 3
type Letter = u8 where 'a' <= it <= 'z'

fn cased(letter: u8, shouts: Bool) -> Char {
  Char(if shouts { letter.upper_ascii() } else { letter })
}

// A capital may start another word that's a revision, as in "revaaV2".
fn revision_at_start(stem: Str) -> Revision? {
  find_marks(stem).first_where(mark => mark.start == 0)?.revision
}

test "case makes no difference to which revision a word is" (endings: Endings, shouts: [Bool; 3]) {
  rev = "{cased('r', shouts[0])}{cased('e', shouts[1])}{cased('v', shouts[2])}"
  letters = endings.map(((letter, is_capital)) => "{cased(letter, is_capital)}").join("")
  for marker in [rev, "{rev}_", "{rev}ision ", "{rev}ISION"] {
    for minor in ["", "2"] {
      stem = "{marker}{letters}{minor}_cope"
      expected = revision_at_start(stem.upper_ascii().replace("REV", "rev"))
      expect (stem, revision_at_start(stem)) == (stem, expected)
    }
  }
}
