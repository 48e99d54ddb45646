import ./fields { field, literals }
import ./tables/example_date { go }

test "a spelling that would merge with what follows it is turned away" {
  var draft = Draft.new()
  month = [field(:month, :unpadded)]
  expect draft.try_prepend(['5'], [field(:second, :unpadded)], go)
  expect not draft.try_prepend(['1'], month, go)
  expect not draft.try_prepend(['3'], literals("3"), go)
  expect draft.try_prepend(['/'], literals("/"), go)
  expect draft.try_prepend(['1'], month, go)
  expect Text.from_chars(draft.chars()) == "1/5"
}
