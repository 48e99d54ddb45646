import ./reader { read_pattern }
import ./tables/strftime { posix }

fn any_minute(pattern: Str, passes: pure fn(Place) -> Bool) -> Bool {
  any_place_of(:minute, read_pattern(pattern, posix), passes)
}

test "a field's neighbors are the nearest fields, whatever text is between" {
  (text, gap) = each(("", Gap.nothing), (":", Gap.one(':')), (" and ", Gap.longer))
  expect any_minute(
    "%d%H{text}%M",
    minute => minute.follows([:hour_0_to_23]) and minute.left?.gap == gap,
  )
  expect any_minute(
    "%M{text}%S%d",
    minute => minute.precedes([:second]) and minute.right?.gap == gap,
  )
}

test "text alone isn't a neighbor" {
  expect any_minute(
    each("%M", "at %M past"),
    minute => minute.left is none and minute.right is none,
  )
}

test "each field with the meaning is tried, and no other" {
  expect any_minute("%M %H %M %S", minute => minute.precedes([:second]))
  expect not any_minute("%M %H %S", minute => minute.precedes([:second]))
}
