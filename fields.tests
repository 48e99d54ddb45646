fn words(meaning: Meaning, style: Style) -> Text { Field { meaning, style }.text() }

test "a field describes its meaning and its padding" {
  expect words(:day, :space_padded(2)) == "the day of the month (space-padded to 2)"
  expect words(:month, :name(:short)) == "the month (short name)"
  expect words(:fraction, :places(1)) == "the fraction of a second (1 place)"
  expect words(:utc_offset, :offset_or_z(:colon_minutes)) == "the UTC offset (like +05:30, or Z)"
  expect words(:zone_id, :standard) == "the time zone identifier"
}

test "different fields have different descriptions" (a: Field, b: Field) {
  expect (a.text() == b.text()) == (a == b)
}

expect literals("é%") == [:literal('é'), :literal('%')]
