fn second(n: Int) -> MonotonicTime { MonotonicTime.distant_past() + 1s * n }

test "a file is exposed once any item in it is confidential" {
  var records = Records.new([], second(0), 0s)
  records.record_upload("1_a", ["1"], second(0))
  records.record_upload("2_b", ["2"], second(0))
  records.record_upload("minutes", ["1", "2"], second(0))
  expect records.exposed().is_empty()

  expect records.withhold("2", second(0))
  expect not records.withhold("2", second(0))
  expect records.exposed() == ["2_b", "minutes"]
}

test "only a removal that begins after the last upload could land is final" {
  var records = Records.new([], second(0), 0s)
  _ = records.withhold("1", second(0))
  records.record_upload("1_a", ["1"], second(30))

  // A retry succeeds, but the first try is still out.
  records.record_upload("1_a", ["1"], second(2))

  expect not records.confirm_removal("1_a", second(each(3, 30)))
  expect records.exposed() == ["1_a"]
  expect records.confirm_removal("1_a", second(31))
  expect records.exposed().is_empty()
}

test "new minutes don't hide what the old ones disclosed" {
  var records = Records.new([], second(0), 0s)
  records.record_upload("minutes", ["1", "2"], second(0))
  records.record_upload("minutes", ["1"], second(1))
  _ = records.withhold("2", second(0))
  expect records.is_exposed("minutes")
}

const two_items: List<Item> = [
  Item { id: "1", title: "Roads", minutes: "Passed.", attachments: ["a"] },
  Item { id: "2", title: "Lawsuit", minutes: "Settled.", attachments: ["b", "legal/c"] },
]

test "a failed listing exposes the minutes and attachments of items withheld before or after it" {
  var records = Records.new(two_items, second(0), 30s)
  _ = records.withhold("2", second(0))
  expect records.exposed().is_empty()

  records.note_failed_survey("down", second(0))
  expect records.exposed().sorted() == ["2_b", "2_c", "minutes.html"]

  _ = records.withhold("9", second(0))
  _ = records.withhold("1", second(0))
  expect records.exposed().sorted() == ["1_a", "2_b", "2_c", "minutes.html"]
  expect records.files()["minutes.html"].items == ["2", "9", "1"]
}

test "a supposed file is gone once it's removed after an earlier run's calls have settled" {
  var records = Records.new(two_items, second(0), 30s)
  _ = records.withhold("9", second(0))
  records.note_failed_survey("down", second(0))
  expect not records.confirm_removal("minutes.html", second(30))
  expect records.confirm_removal("minutes.html", second(31))

  _ = records.withhold("9", second(0))
  records.note_failed_survey("down", second(0))
  expect records.exposed().is_empty()
}

test "a listing ends the guessing, but what was supposed still has to be removed" {
  var records = Records.new(two_items, second(0), 30s)
  _ = records.withhold("1", second(0))
  records.note_failed_survey("down", second(0))
  request = Request { asked_at: second(0), reclassifications: 1, leftovers: Set() }
  expect records.note_listing(request, [], second(0)) is :too_early
  records.note_failed_survey("down", second(0))
  _ = records.withhold("2", second(0))
  expect records.exposed().sorted() == ["1_a", "minutes.html"]
}

test "a removal of another run's minutes counts unless it began before the host was asked" {
  var records = Records.new([], second(0), 0s)
  records.inventory.record_other_minutes(["1"], asked_at: second(10))
  expect not records.confirm_removal("minutes.html", second(9))
  expect records.confirm_removal("minutes.html", second(10))
}
