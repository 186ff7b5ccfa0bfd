// The chain's rules for which forecast stays get rooms first.
import json { Json }
import ./forecast { Segment, Stay }

pub type Ranking = stay_income | nightly_rate | length_of_stay

pub type Segments = List<Segment>
  where it.size <= 100 and Set.of(it).size == it.size, "must be at most 100 different segments"

// The first of `segments` is served first, and those that aren't listed share the last place.
pub data Priorities is Json { segments: Segments, within_segment: Ranking }

pub fn Priorities.initial() -> Priorities {
  Priorities { segments: [], within_segment: :stay_income }
}

// Returns the stays in the order that they get rooms. Ties are broken by all that could change a
// total, so the order of a forecast's entries doesn't affect an offer's figures.
pub fn Priorities.ranked(self, stays: [Stay]) -> List<Stay> {
  claim is_permutation(result, stays)

  stays.sorted_by(stay => {
    (@place(stay.segment), -@merit(stay), -stay.income().units, stay.start(), stay.nights)
  })
}

fn Priorities.place(self, segment: Segment) -> Int { @segments.find(segment) else @segments.size }

fn Priorities.merit(self, stay: Stay) -> Int {
  match @within_segment {
    :stay_income => stay.income().units
    :nightly_rate => stay.rate.units
    :length_of_stay => stay.nights
  }
}
