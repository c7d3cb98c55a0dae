fn terms(name: Str) -> Text { Reading(name, false).terms.map(term => term.text).join("|") }

test "a number is one term with the word before it, as they're written" {
  expect terms("4471_pump_ball_6_depth 10mm_r1.nc") == "pump|ball_6|depth 10mm"
  expect terms("4471_block_6_10-Depth100.nc") == "block_6_10|Depth100"
  expect terms("4471_(op 1)_pump (2) [3].nc") == "op 1|pump (2) [3]"

  number = each("-0.5", "+0.5", "+.5", "±1", "−1", ".25in", "1,5mm")
  expect terms("4471_stock_{number}_cope.nc") == "stock_{number}|cope"
}

test "pattern numbers, revisions and dates join nothing" {
  expect terms("ball_4471_6_depth_r1_10.nc") == "ball|6|depth|10"
  expect terms("4471_ball_2026-11-02_6_cope_20261102_1030_8.nc")
    == "ball|2026-11-02|6|cope|20261102_1030|8"
}

// The rest of the word, from the bar on.
fn rest(marked: Str) -> Text {
  name = marked.replace("|", "")
  (start, end) = Reading(name, false).rest_from(marked.find_or_end('|'))
  name[start..end]
}

test "the rest of a word takes in the numbers that stay with it" {
  expect rest("4471_ba|ll_6_(10)_cope.nc") == "ll_6_(10)"
  expect rest("4471_ball_6_(|10)_cope.nc") == "10"
  expect rest("4471_ball|_6.nc") == ""
  expect rest("4471_ball_6_c|ope.nc") == "ope"
}

test "it has all of a decimal, even one that's read as the pattern number, but not of a date" {
  expect rest("4471_ball{each("|12.5", "12|.5", "12.|5")}mm.nc") == "12.5mm"
  expect rest("4471_ball_1,|5mm.nc") == "1,5mm"
  expect rest("ball{each("|0.125", "0.|125")}in_r1.nc") == "0.125in"
  expect rest("4471_2.|11.2026.nc") == "11"
  expect rest("4471_op_1.|2") == "2"
}

test "it has none of a number that may have a sign or a leading point" {
  size = each("_|-0.5", "_-|0.5", "_-0.|5", "_.|5", "_-.|5", ".|5", "=-|5", "_+|5", "_−0.|5")
  expect rest("4471_stock{size}.nc") == ""
  expect rest("4471_op-|10.nc") == "10"
}
