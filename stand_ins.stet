// Decides which field may stand in for one that can't be written, and which is nearest.

import ./fields { Field, Length, Meaning, OffsetLayout, Style }

// Meanings that count the same thing by different conventions have the same family. A week-based
// year isn't in the calendar year's, since that swap is the very mix-up that callers are warned of.
table family(meaning: Meaning) -> Meaning {
  :local_week_year                       => :iso_week_year
  :local_week or :week_from_sunday or :week_from_monday => :iso_week
  :weekday_from_sunday or :local_weekday => :iso_weekday
  :hour_1_to_24                          => :hour_0_to_23
  :hour_0_to_11                          => :hour_1_to_12
  :zone_id                               => :zone
  else                                   => meaning
}

pub fn can_stand_in(wanted: Field, offered: Field) -> Bool {
  // No part of a calendar date is ever swapped for something else, or made from something else.
  claim if result and (is_calendar(wanted.meaning) or is_calendar(offered.meaning)) {
    offered.meaning == wanted.meaning
  }

  claim result == (offered != wanted and count_the_same(wanted.meaning, offered.meaning))

  offered != wanted and family(offered.meaning) == family(wanted.meaning)
}

spec fn is_calendar(meaning: Meaning) -> Bool { meaning is :year | :month | :day | :day_of_year }

// The list in NOTES.md, stated apart from `family` since the other claims call `can_stand_in`.
spec fn count_the_same(a: Meaning, b: Meaning) -> Bool {
  groups: List<List<Meaning>> = [
    [:iso_week, :local_week, :week_from_sunday, :week_from_monday],
    [:iso_week_year, :local_week_year],
    [:iso_weekday, :weekday_from_sunday, :local_weekday],
    [:hour_0_to_23, :hour_1_to_24],
    [:hour_1_to_12, :hour_0_to_11],
    [:zone, :zone_id],
  ]

  a == b or any group in groups { group.has(a) and group.has(b) }
}

// How far a stand-in is from what was wanted. Lower is nearer, and each field only breaks a tie in
// those above it.
pub data Distance {
  has_other_meaning: Bool,
  styles_apart: Int,
  places_apart: Int,  // This is only for fractions.
}

Distance is Ordered

pub const exact = Distance { has_other_meaning: false, styles_apart: 0, places_apart: 0 }

pub fn distance(wanted: Field, offered: Field) -> Distance {
  Distance {
    has_other_meaning: offered.meaning != wanted.meaning,
    styles_apart: style_distance(wanted.style, offered.style),
    places_apart: places_apart(wanted.style, offered.style),
  }
}

// Any style of the same meaning is nearer than another meaning, which would print another value.
pub proof fn same_meaning_is_nearer(wanted: Field, restyled: Field, other: Field) {
  require restyled.meaning == wanted.meaning, other.meaning != wanted.meaning

  claim distance(wanted, restyled) < distance(wanted, other)
}

fn style_distance(wanted: Style, offered: Style) -> Int {
  if offered == wanted { return 0 }

  match (wanted, offered) {
    (:space_padded(_) | :ordinal, :unpadded) => 1
    (_, :zero_padded(_)) if wanted.is_number() => 2
    (:places(_), :places(_)) | (:trimmed_places(_), :trimmed_places(_)) => 1
    (:offset(a), :offset(b)) | (:offset_or_z(a), :offset_or_z(b)) => 2 * layout_distance(a, b)
    (:offset(a), :offset_or_z(b)) | (:offset_or_z(a), :offset(b)) => 2 * layout_distance(a, b) + 1
    _ if wanted.is_number() and offered.is_number() => 3
    _ => name_distance(wanted, offered) else unrelated
  }
}

const unrelated = 10

// The length matters most, and then a plain name is the safest.
fn name_distance(wanted: Style, offered: Style) -> Int? {
  length = try name_length(offered)
  length_distance = if length == try name_length(wanted) {
    1
  } else if length is :short {
    3
  } else {
    5
  }

  length_distance + if offered is :name(_) { 0 } else { 1 }
}

fn name_length(style: Style) -> Length? {
  match style {
    :name(length)
      | :standalone_name(length)
      | :upper_case_name(length)
      | :lower_case_name(length) => length
    else => none
  }
}

// An offset that always shows its minutes is preferred, since many zones need them.
fn layout_distance(wanted: OffsetLayout, offered: OffsetLayout) -> Int {
  match (wanted, offered) {
    _ if offered == wanted => 0
    (:hours, :optional_minutes) | (:colon_seconds, :colon_minutes) => 1
    (_, :minutes) => 2
    (_, :colon_minutes) => 3
    else => 4
  }
}

fn places_apart(wanted: Style, offered: Style) -> Int {
  match (wanted, offered) {
    (:places(a) | :trimmed_places(a), :places(b) | :trimmed_places(b)) => (a - b).abs()
    else => 0
  }
}
