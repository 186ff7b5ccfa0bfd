// The chain's rules for which forecast stays get rooms first.
import json { Json }
import ./forecast { Segment, Stay }

pub type Ranking = stay_income | nightly_rate | length_of_stay

pub type Segments = List<Segment>
  where it.size <= 100 and Set.of(it).size == it.size, "must be at most 100 different segments"

// The first of `segments` is served first, and those that aren't listed share the last place.
pub data Priorities is Json { segments: Segments, within_segment: Ranking }

pub fn Priorities.initial() -> Priorities {
  Priorities { segments: [], within_segment: :stay_income }
}

// Returns the stays' positions, in the order that they get rooms. Ties are broken by all that could
// change a total, so the order of a forecast's entries doesn't affect an offer's figures.
pub fn Priorities.order(self, stays: [Stay]) -> List<Size> {
  claim is_permutation(result, range_list(0, stays.size))
  claim every at in result { at < stays.size }
  claim every at in 0..stays.size { result.has(at) }
  claim @is_in_order(result.map(at => stays[at]))

  List<Size>.filled_by(stays.size, at => at).sorted_by(at => {
    stay = stays[at]
    (@place(stay.segment), -@merit(stay), -stay.income().units, stay.start(), stay.nights)
  })
}

fn Priorities.place(self, segment: Segment) -> Int { @segments.find(segment) else @segments.size }

fn Priorities.merit(self, stay: Stay) -> Int {
  match @within_segment {
    :stay_income => stay.income().units
    :nightly_rate => stay.rate.units
    :length_of_stay => stay.nights
  }
}

// No stay comes after one that it outranks.
pub spec fn Priorities.is_in_order(self, stays: [Stay]) -> Bool {
  every later in 0..stays.size {
    every earlier in 0..later { not @outranks(stays[later], stays[earlier]) }
  }
}

// The chain's order, stated without the sort's key or its helpers.
pub spec fn Priorities.outranks(self, a: Stay, b: Stay) -> Bool {
  if @prefers(a.segment, b.segment) { return true }
  if @prefers(b.segment, a.segment) { return false }
  if @within_segment == :nightly_rate and a.rate != b.rate { return a.rate > b.rate }
  if @within_segment == :length_of_stay and a.nights != b.nights { return a.nights > b.nights }
  if a.rate * a.nights != b.rate * b.nights { return a.rate * a.nights > b.rate * b.nights }
  if a.start() != b.start() { a.start() < b.start() } else { a.nights < b.nights }
}

// Whether `a` is listed, and `b` is listed after it or not at all.
spec fn Priorities.prefers(self, a: Segment, b: Segment) -> Bool {
  any i in 0..@segments.size { @segments[i] == a and not @segments[..i + 1].has(b) }
}
