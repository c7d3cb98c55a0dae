import ./samples { file, folder, mill }

// The folder's names once the advice is followed, in the order of the old ones.
fn renamed(machines: [Machine], old_names: [Str]) -> Text {
  advice = advise(machines, old_names.map(name => file(name)))
  expect advice.unsolved.is_empty()

  var new_names = List<Text>()
  for at, entry in advice.plan.entries {
    new_names.push(advice.plan.suggested.get(at) else entry.name)
  }

  new_names.join(" ")
}

test "only look-alikes are renamed, and their difference comes first" {
  expect renamed([mill], ["4471_pump_cope_r9.nc", "4471_pump_drag_r9.nc", "cap 12.nc"])
    == "cope_4471_r9_pump.nc drag_4471_r9_pump.nc cap 12.nc"
}

test "the revision leads if a long word would push it off the screen" {
  passes = ["4471_pump_finishing_r1", "4471_pump_finishing_r2", "4471_pump_roughing_r2"]
  expect renamed([mill], passes)
    == "r1_finishing_4471_pump r2_finishing_4471_pump r2_roughing_4471_pump"
}

test "revision ten isn't cut down to read as revision one" {
  expect renamed([mill], ["4471_pump_cover_r10", "4471_pump_plate_r9"])
    == "r10_cover_4471_pump r9_plate_4471_pump"
}

test "a revision's last letter stays on the screen if an order allows it" {
  expect renamed([mill], ["4471_pump_cover_r2b", "4471_pump_plate_r9"])
    == "r2b_cover_4471_pump r9_plate_4471_pump"
}

test "a size doesn't take the pattern number's place" {
  expect renamed([mill], ["4471_pump_1200_r1", "4471_pump_1500_r1"])
    == "4471_1200_r1_pump 4471_1500_r1_pump"
}

test "a name stays if renaming its look-alike is enough" {
  expect renamed([mill], ["4471_pump copy.nc", "4471_pump.nc"]) == "copy_4471_pump.nc 4471_pump.nc"
}

test "names with no difference to show get a letter that isn't hidden" {
  shouting = Machine { ..mill, upper_case: true, hide: ["a*"] }
  expect renamed([mill, shouting], ["4471_CAP.nc", "4471_cap.nc"]) == "B_4471_CAP.nc C_4471_cap.nc"
}

test "a name that's too long to be listed loses words" {
  expect renamed([Machine { ..mill, max_name_length: 16 }], ["pump_housing_4471_r10.nc"])
    == "4471_r10_pump.nc"
}

test "a file that one machine hides by its name stays hidden there" {
  machines = [mill, Machine { ..mill, hide: [".*", "*_bad*"] }]
  expect renamed(machines, [".4471_pump_r1.nc", ".4471_pump_r2.nc"])
    == ".r1_4471_pump.nc .r2_4471_pump.nc"
  expect renamed(machines, ["4471_pump_bad.nc", "4471_pump_new.nc"])
    == "4471_bad_pump.nc 4471_new_pump.nc"
}

test "folders are renamed too, and other files never are" {
  sheet = Entry { ..file("impeller.pdf"), is_work: false }
  entries = [folder("customer_ace"), folder("customer_bay"), sheet, file("impeller_lh.nc")]
  expect advise([mill], entries).plan.suggested.values()
    == ["ace_customer", "bay_customer", "lh_impeller.nc"]
}

test "it says so if no name will do" {
  expect advise([Machine { ..mill, max_name_length: 8 }], [file("4471_r10.nc")]).unsolved == [0]

  crowd = List.filled_by(100, number => file("4471_r{number}.nc"))
  advice = advise([Machine { ..mill, columns: 1 }], crowd)
  expect advice.unsolved.size == 100 - advice.plan.suggested.size
  expect advice.plan.suggested.size >= tag_letters.size
}
