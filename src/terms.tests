fn terms(name: Str) -> Text { Reading(name, false).terms.map(term => term.text).join("|") }

test "a number is one term with the word before it, as they're written" {
  expect terms("4471_pump_ball_6_depth 10mm_r1.nc") == "pump|ball_6|depth 10mm"
  expect terms("4471_block_6_10-Depth100.nc") == "block_6_10|Depth100"
  expect terms("4471_(op 1)_pump (2) [3].nc") == "op 1|pump (2) [3]"

  number = each("-0.5", "+0.5", "+.5", "±1", "−1", ".25in", "1,5mm")
  expect terms("4471_stock_{number}_cope.nc") == "stock_{number}|cope"
}

test "pattern numbers, revisions and dates join nothing" {
  expect terms("ball_4471_6_depth_r1_10.nc") == "ball|6|depth|10"
  expect terms("4471_ball_2026-11-02_6_cope_20261102_1030_8.nc")
    == "ball|2026-11-02|6|cope|20261102_1030|8"
}

test "the rest of a word takes in the numbers that stay with it" {
  reading = Reading("4471_ball_6_(10)_cope.nc", false)
  expect [0, 4, 7, 9, 13, 18, 22].map(start => copy reading.rest_from(start))
    == ["4471", "", "ll_6_(10)", "", "10", "ope", "nc"]
}
