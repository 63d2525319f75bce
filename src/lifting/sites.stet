// What the site file describes. Lengths are in metres.
pub module

import json { Json }
import unicode
import ./plane { Point, Radius }
import ./times { Span, Weekday }

// A million tonnes is far beyond any crane, and keeps sums from overflowing.
pub type Kg = Int where 0 <= it <= 1_000_000_000

pub type Name = Text
  where not it.is_blank(), "can't be blank",
    not it.chars.any(c => c.is_unsafe_to_print()), "can't have a control character"

pub type Minutes = Int where it >= 1

pub type HoldMinutes = Int where 0 <= it <= 10_080

pub type NoticeMinutes = Int where 0 <= it <= 10_080

// The crane may lift `kg` at any radius up to `radius`.
pub data ChartRow { radius: Radius, kg: Kg }

pub type Chart = List<ChartRow>
  where not it.is_empty(), "needs at least one row",
    every j in 0..it.size {
      every i in 0..j { it[i].radius < it[j].radius and it[i].kg >= it[j].kg }
    }, "must go outwards, and can't allow more weight further out"

pub data Crane { name: Name, mast: Point, jib: Radius, min_radius: Radius?, chart: Chart }

pub type Corners = List<Point> where it.size >= 3, "needs at least three corners"

// An area that no jib may sweep over.
pub data Exclusion { name: Name, corners: Corners }

pub data Place { name: Name, at: Point }

pub data Site {
  name: Name,
  email: Text,  // where replies come from
  hours: Span,
  closed: List<Weekday> = [],
  lift_minutes: Minutes,  // how long a lift takes, unless its request says
  rigging_kg: Kg,         // the least that's allowed for rigging
  hold_minutes: HoldMinutes = 0,
  notice_minutes: NoticeMinutes = 0,
  cranes: List<Crane>,
  exclusions: List<Exclusion> = [],
  places: List<Place> = [],
}
  where not cranes.is_empty(), "needs at least one crane",
    are_distinct(cranes.map(crane => name_key(crane.name))), "two cranes have the same name",
    are_distinct(places.map(place => name_key(place.name))), "two places have the same name",
    not Weekday.all.all(day => closed.has(day)), "the site is closed every day",
    lift_minutes <= hours.end - hours.start, "lift_minutes is longer than the working day"

pub Site is Json

// Names that differ only in case or spacing are the same.
pub fn name_key(name: Str) -> Text { unicode.name_key(unicode.words(name).join(" ")) }

fn are_distinct(keys: [Text]) -> Bool { Set.of(keys).size == keys.size }

pub spec fn Crane.is_named(self, name: Str) -> Bool {
  @name == name or name_key(@name) == name_key(name)
}

// The exact spelling is tried first, since it's much quicker and nearly always there.
pub fn Site.crane(self, name: Str) -> read Crane? {
  claim if result is some(crane) {
    @cranes.has(crane) and crane.is_named(name)
  } else {
    every crane in @cranes { not crane.is_named(name) }
  }

  if @cranes.first_where(crane => crane.name == name) is some(crane) { return crane }
  key = name_key(name)
  @cranes.first_where(crane => name_key(crane.name) == key)
}

pub fn Site.place(self, name: Str) -> Point? {
  key = name_key(name)
  @places.first_where(place => name_key(place.name) == key)?.at
}
