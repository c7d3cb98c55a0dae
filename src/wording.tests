import ./samples { file }

fn reworded(style: Style, group: [Str]) -> Text {
  reword(group.map(name => file(name)), style).map(draft => draft.text()).join(" ")
}

test "what differs goes first, then the pattern number, the revision and the rest" {
  halves = ["pump 4471 cope r9.nc", "PUMP 4471 drag r10.nc"]
  expect reworded(:words_first, halves) == "cope_r9_4471_pump.nc drag_r10_4471_PUMP.nc"
  expect reworded(:revision_first, halves) == "r9_cope_4471_pump.nc r10_drag_4471_PUMP.nc"
  expect reworded(:pattern_first, halves) == "4471_cope_r9_pump.nc 4471_drag_r10_PUMP.nc"
  expect reworded(:words_first, ["pump_r2_4471", "pump_r2_4472"]) == "4471_r2_pump 4472_r2_pump"
}

test "each name can lead with its own rarest piece" {
  expect reworded(:rarest_first, ["cope_r1", "cope_r2", "drag_r2"]) == "r1_cope r2_cope drag_r2"
}

test "a tail starts where the names part" {
  expect reworded(:tail_first, ["setup11", "setup12"]) == "11_setup11 12_setup12"
  expect reworded(:tail_first, ["cap.nc", "cap.tap"]) == "nc_cap.nc tap_cap.tap"
  expect reworded(:tail_first, ["tür", "tör"]) == "ür_tür ör_tör"
}

test "shortening drops only plain words" {
  var draft = draft_of(parse("pump_4471_cope_op10_B_r9.nc", false))
  while draft.drop_last_word() {}
  expect draft.text() == "4471_r9_op10_B.nc"
}
