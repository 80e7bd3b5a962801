fn second(n: Int) -> MonotonicTime { MonotonicTime.distant_past() + 1s * n }

test "a file is exposed once any item in it is confidential" {
  var records = Records.new()
  records.record_file("1_a", ["1"], second(0))
  records.record_file("2_b", ["2"], second(0))
  records.record_file("minutes", ["1", "2"], second(0))
  expect records.exposed().is_empty()

  expect records.withhold("2")
  expect not records.withhold("2")
  expect records.exposed() == ["2_b", "minutes"]
}

test "only a removal that begins after the last upload could land is final" {
  var records = Records.new()
  _ = records.withhold("1")
  records.record_file("1_a", ["1"], second(30))
  records.record_file("1_a", ["1"], second(2))  // A retry succeeds, but the first try is still out.

  expect not records.confirm_removal("1_a", second(each(3, 30)))
  expect records.exposed() == ["1_a"]
  expect records.confirm_removal("1_a", second(31))
  expect records.exposed().is_empty()
}

test "new minutes don't hide what the old ones disclosed" {
  var records = Records.new()
  records.record_file("minutes", ["1", "2"], second(0))
  records.record_file("minutes", ["1"], second(1))
  _ = records.withhold("2")
  expect records.is_exposed("minutes")
}
