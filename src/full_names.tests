fn at_top(name: Str) -> FullName { FullName {}.below(parse(name, false)) }

test "revisions of one job share a key, and its other half doesn't" {
  cope = at_top("P4471_pump_cope_r9.nc")
  drag = at_top("04471_pump_drag_r9.nc")
  expect cope.job_key() == at_top("Rev10 COPE 4471 pump.tap").job_key()
  expect cope.job_key() != at_top("P4471_pump_drag_r9.nc").job_key()
  expect cope.pattern_key() == drag.pattern_key()
  expect at_top("cope.nc").pattern_key() is none
}
