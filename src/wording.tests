import ./differences { subjects_by_pattern }
import ./namings { Naming }
import ./samples { file, mill, shop_with }
import ./troubles { Troubles }

// Rewords a folder's names, of which the first few look alike.
fn drafts_of(style: Style, alike: [Str], others: [Str] = []) -> List<Draft> {
  (shop, entries) = (shop_with([mill]), (alike + others).map(name => file(name)))
  troubles = Troubles { shop, entries, groups: [List.filled_by(alike.size, at => at)] }
  patterns = subjects_by_pattern(Naming(shop.machines, entries), troubles)
  patterns.flat_map(subjects => reword(subjects, style))
}

fn reworded(style: Style, alike: [Str], others: [Str] = []) -> Text {
  drafts_of(style, alike, others).map(draft => draft.text()).join(" ")
}

test "what differs goes first, then the pattern number, the revision and the rest" {
  halves = ["pump 4471 cope r9.nc", "PUMP 4471 drag r10.nc"]
  expect reworded(:words_first, halves) == "cope_r9_4471_pump.nc drag_r10_4471_PUMP.nc"
  expect reworded(:revision_first, halves) == "r9_cope_4471_pump.nc r10_drag_4471_PUMP.nc"
  expect reworded(:pattern_first, halves) == "4471_cope_r9_pump.nc 4471_drag_r10_PUMP.nc"
  expect reworded(:words_first, ["pump_r2_4471", "pump_r2_4472"]) == "4471_r2_pump 4472_r2_pump"
}

test "the words that part look-alikes can lead, and keep one order in all names" {
  expect reworded(:closest_words_first, ["cope_r1", "cope_r2", "drag_r2"])
    == "cope_r1 cope_r2 drag_r2"

  hands = ["impeller_lh_r1", "impeller_rh_r2"]
  expect reworded(:words_first, hands, ["cap"]) == "impeller_lh_r1 impeller_rh_r2"
  expect reworded(:closest_words_first, hands, ["cap"]) == "lh_impeller_r1 rh_impeller_r2"
  expect reworded(:revision_then_closest, hands, ["cap"]) == "r1_lh_impeller r2_rh_impeller"
}

test "a date that differs follows the revision, and a shared one stays among the words" {
  name = ["20261102_pump_4471_cope_r9"]
  expect reworded(:words_first, name, ["4471_pump"]) == "cope_r9_20261102_4471_pump"
  expect reworded(:revision_first, name, ["4471_pump"]) == "r9_cope_20261102_4471_pump"
  expect reworded(:date_first, name, ["4471_pump"]) == "20261102_cope_r9_4471_pump"
  expect reworded(:words_first, name, ["5000_cap"]) == "4471_r9_20261102_pump_cope"
}

test "a tail starts where the names part" {
  expect reworded(:tail_first, ["setup11", "setup12"]) == "11_setup11 12_setup12"
  expect reworded(:tail_first, ["cap.nc", "cap.tap"]) == "nc_cap.nc tap_cap.tap"
  expect reworded(:tail_first, ["tür", "tör"]) == "ür_tür ör_tör"
  expect reworded(:tail_first, ["4471_setup11", "4471_setup12"])
    == "11_4471_setup11 12_4471_setup12"
  expect reworded(:tail_first, ["4471_cope.nc", "4471_cope.tap"], ["4471_drag.nc"])
    == "nc_cope_4471.nc tap_cope_4471.tap"
}

test "shortening drops only plain words" {
  var draft = copy drafts_of(:words_first, ["pump_4471_cope_op10_B_r9.nc"])[0]
  while draft.drop_last_word() {}
  expect draft.text() == "4471_r9_op10_B.nc"
}
