import ./samples { file, mill }

fn pump_naming() -> Naming {
  lathe = Machine { name: "lathe", columns: 4, upper_case: true, hide: ["_*"], max_name_length: 20 }
  Naming.new(
    [mill, lathe],
    [file("4471_pump_cope_r9.nc"), file("4471_pump_drag_r10.nc"), file("cover.nc")],
  )
}

test "a name has to keep the pattern number, the revision and the extension" {
  name =
    each("cope_r9.nc", "cope_447_r9.nc", "cope_4471.nc", "cope_4471_r90.nc", "cope_4471_r9.tap")
  expect pump_naming().refusal(0, name) == :unsuitable
}

test "a name may lose only the words that all of its pattern's files have" {
  expect pump_naming().refusal(0, "cope_4471_r9.nc") is none
  expect pump_naming().refusal(0, "pump_4471_r9.nc") == :unsuitable
}

test "a name may lose no word if another differs from it only in their order" {
  (other, may_lose) = each(
    ("4471_With_core_no_riser_r1.nc", false),
    ("r1_with_core_no_riser_4471.tap", false),
    ("4471_with_core_no_riser_r2.nc", true),
    ("r1_no_core_with_riser_4471.nc", true),
  )
  naming = Naming.new([mill], [file("4471_no_core_with_riser_r1.nc"), file(other)])
  expect naming.refusal(0, "A_4471_no_core_with_riser_r1.nc") is none
  expect (naming.refusal(0, "A_4471_no_core_with_r1.nc") is none) == may_lose
}

test "a name keeps each number whole, even one that isn't read as a pattern's or a revision" {
  naming = Naming.new([mill], [file("4471_pump_cope_iss10.nc")])
  expect naming.refusal(0, "cope_4471_iss10.nc") is none
  expect naming.refusal(0, "cope_4471{each("", "_iss1", "_iss100")}.nc") == :unsuitable
}

test "a name keeps each number with the word before it, and one that had none may gain one" {
  naming = Naming.new([mill], [file("4471_8_pump_ball_6_depth_10.nc")])
  expect naming.refusal(0, "depth_10_ball_6_8_4471.nc") is none

  other = each("ball_10_depth_6", "6_ball_depth_10", "ball 6_depth_10", "xball_6_depth_10")
  expect naming.refusal(0, "{other}_4471_8.nc") == :unsuitable
}

test "a name keeps a number's sign and point, gives it none, and doesn't start with one" {
  naming = Naming.new([mill], [file("4471_-.5_cope_r1_8.nc")])
  expect naming.refusal(0, "8_4471_r1_-.5_cope.nc") is none

  name = each("8_4471_r1_.5", "8_4471_r1-.5", "4471_-8_r1_-.5", "-.5_8_4471_r1", ".8_4471_r1_-.5")
  expect naming.refusal(0, "{name}_cope.nc") == :unsuitable
}

test "a name keeps rev, and the word after it, even if rev is joined to a number" {
  start = each("4471_rev", "4471rev", "4471_op1Ver")
  naming = Naming.new([mill], [file("pump_{start}_III.nc")])
  expect naming.refusal(0, "{start}_III.nc") is none
  expect naming.refusal(0, "{start}.nc") == :unsuitable
  expect naming.refusal(0, "4471_op1_III.nc") == :unsuitable
}

test "a name mustn't hide its file, or be too long for the file system" {
  expect pump_naming().refusal(0, "_cope_4471_r9.nc") == :unsuitable
  expect pump_naming().refusal(1, "drag_4471_pump_r10.nc") == :unsuitable
  expect Naming.new([mill], [file("a")]).refusal(0, "b".repeat(255)) is none
  expect Naming.new([mill], [file("a")]).refusal(0, "b".repeat(256)) == :unsuitable
}

test "a name is taken if any machine draws it like an old or a suggested one" {
  var naming = pump_naming()
  expect naming.offer(0, "Cove_4471_r9_cope.nc") == :taken
  expect naming.offer(0, "cope_4471_r9.nc") is none
  expect naming.offer(1, "COPED4471r10_drag.nc") == :taken
  expect naming.offer(1, "4471_r10_drag.nc") == :taken
  expect naming.offer(1, "drag_4471_r10.nc") is none
  expect naming.suggested.values() == ["cope_4471_r9.nc", "drag_4471_r10.nc"]
}

test "a name may look like the one that it replaces" {
  expect pump_naming().refusal(2, "cove.nc") is none
}

test "a difference of case isn't enough, even if every screen shows it" {
  expect Naming.new([mill], [file("a b.nc"), file("b a.nc")]).refusal(0, "B A.nc") == :taken
}

test "a revision mustn't be cut short, except on a machine that wouldn't list the name" {
  entries = [file("cope_4471_r10.tap")]
  expect Naming.new([mill], entries).refusal(0, "A_r10_cope_4471.tap") is none

  narrow = Machine { ..mill, columns: 4 }
  expect Naming.new([mill, narrow], entries).refusal(0, "A_r10_cope_4471.tap") == :cut_short

  picky = Machine { ..narrow, extensions: ["nc"] }
  expect Naming.new([mill, picky], entries).refusal(0, "A_r10_cope_4471.tap") is none
}

test "a pattern number may leave a screen only if the folder has no other, or it wasn't all there" {
  cope = file("4471_pump_cope.tap")
  mixed = [cope, file("pump_4472_cope.tap")]
  expect Naming.new([mill], mixed).refusal(0, "cope_4471.tap") == :hides_pattern
  expect Naming.new([mill], mixed).refusal(0, "ABC_4471_cope.tap") is none
  expect Naming.new([mill], mixed).refusal(1, "cope_4472.tap") is none
  expect Naming.new([mill], [cope, file("P04471_cope.nc")]).refusal(0, "cope_4471_pump.tap") is none
  expect Naming.new([Machine { ..mill, extensions: ["nc"] }], mixed).refusal(0, "cope_4471.tap")
    is none

  // The old name is too long to be listed, but its row would have had room.
  strict = Machine { ..mill, max_name_length: 14 }
  expect Naming.new([strict], mixed).refusal(0, "cope_4471.tap") == :hides_pattern
}

test "a pattern number has to stay on the screen to its last character" {
  number = each("HX-4471-02", "pn 12", "4471B", "4471u\u{308}")
  entries = [file("{number}_cope.nc"), file("5300.nc")]
  for spare in 1..=4 {
    columns = unicode.display_width(number) + spare
    naming = Naming.new([Machine { ..mill, columns, cut_mark: "~", upper_case: true }], entries)
    expect (naming.refusal(0, "A_{number}_cope.nc") == :hides_pattern) == (spare < "A_~".size)
  }
}
