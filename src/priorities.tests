import ./samples { june, ranked, stay }

test "a segment's place comes before income, and unlisted segments come last" {
  contract = Stay { ..stay(june(9), nights: 1, rooms: 1, rate: 50), segment: "contract" }
  direct = stay(june(9), nights: 2, rooms: 1, rate: 100)
  agency = Stay { ..stay(june(9), nights: 7, rooms: 1, rate: 300), segment: "agency" }
  priorities = Priorities { segments: ["contract", "direct"], within_segment: :stay_income }
  expect ranked(priorities, [agency, direct, contract]) == [contract, direct, agency]
  expect ranked(Priorities.initial(), [contract, direct, agency]) == [agency, direct, contract]
}

test "the chain chooses what ranks stays within a segment" {
  dear = stay(june(9), nights: 1, rooms: 1, rate: 300)
  rich = stay(june(9), nights: 4, rooms: 1, rate: 200)
  long = stay(june(9), nights: 7, rooms: 1, rate: 50)
  (within_segment, expected) = each(
    (Ranking.stay_income, [rich, long, dear]),
    (Ranking.nightly_rate, [dear, rich, long]),
    (Ranking.length_of_stay, [long, rich, dear]),
  )
  expect ranked(Priorities { segments: [], within_segment }, [dear, long, rich]) == expected
}

test "a tie goes to the earlier arrival and then the shorter stay, in any order of entry" {
  early = stay(june(8), nights: 2, rooms: 1, rate: 100)
  short = stay(june(9), nights: 1, rooms: 1, rate: 200)
  late = stay(june(9), nights: 2, rooms: 1, rate: 100)
  entered = each([early, short, late], [late, short, early], [short, late, early])
  expect ranked(Priorities.initial(), entered) == [early, short, late]
}
