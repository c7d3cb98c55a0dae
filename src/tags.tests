fn words(name: Str) -> Text {
  without_tag_or_tail(parse(name, false), name).words.join(" ")
}

test "a tag and a tail are left out, after any mark that hides the file" {
  tag = each("", "A_", "LH_", "BAB_", "BABBB_")
  tail = each("", "tap_", "pe_", "cope_", "10_", "n12.5_", "n12.5_6_", "02_")
  expect words("{each("", "._")}{tag}{tail}4471-02_r10_cope_run12.5_6.tap") == "cope run12.5 6"
}

test "other words stay" {
  word = each("COPE", "lh", "co", "0", "71", "drag")
  expect words("{word}_4471_r10_cope.tap") == "{word} cope"
  expect words("4471_A_pe_cope.tap") == "A pe cope"
  expect words("A_B_4471_cope.tap") == "B cope"
}
