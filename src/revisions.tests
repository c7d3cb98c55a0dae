fn numbered(digits: Str, minor: Str = "") -> Revision { :numbered(copy digits.bytes, minor) }

fn is_rising(series: [Revision]) -> Bool {
  for i, a in series {
    for j, b in series {
      if a.is_later_than(b) != (i > j) { return false }
    }
  }

  true
}

test "numbered revisions rise by value, however long they are" {
  expect is_rising([
    :unmarked,
    numbered("0"),
    numbered("009"),
    numbered("10"),
    numbered("10", ".9"),
    numbered("10", ".10"),
    numbered("11", "a"),
    numbered("11", "B"),
    numbered("9".repeat(40)),
    numbered("1" + "0".repeat(40)),
  ])
}

test "lettered revisions go on from Z to AA" {
  expect is_rising([:unmarked, :lettered("A"), :lettered("Z"), :lettered("AA")])
}

test "leading zeros make no difference" {
  expect numbered("09").is_later_than(numbered("9")) == false
  expect numbered("9").is_later_than(numbered("09")) == false
}

test "a letter and a number have no order" {
  expect numbered("2").is_later_than(:lettered("A")) is none
  expect Revision.lettered("A").is_later_than(numbered("2")) is none
}
