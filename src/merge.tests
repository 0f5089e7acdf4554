fn at(event: Event, generation: Generation) -> Report? { Report { event, generation } }

test "the ends agree through every stage of a rekey" {
  ahead = at(each(Event.rekeyed, Event.draining), 8)
  behind = each(at(:established, 7), at(:draining, 7), at(:rekeyed, 8), at(:established, 8))
  expect ends_agree(ahead, behind) and ends_agree(behind, ahead)
}

test "an end that has dropped the old key disagrees with one that has nothing else" {
  expect not ends_agree(at(:established, 8), at(:established, 7))
  expect not ends_agree(at(:established, 8), at(:draining, 7))
}

test "ends that are two generations apart disagree" {
  expect not ends_agree(at(:rekeyed, 9), at(each(Event.all), 7))
}

test "an end that's closed or silent agrees only with another such end" {
  down = each(at(:closed, 7), none)
  expect ends_agree(down, each(at(:closed, 7), at(:closed, 2), none))
  expect not ends_agree(down, at(each(Event.established, Event.rekeyed, Event.draining), 7))
}

test "the first and last generations are like any other" {
  last = Int.max_value()
  expect ends_agree(at(:rekeyed, 0), at(:established, 0))
  expect ends_agree(at(:rekeyed, last), at(:established, last - 1))
  expect not ends_agree(at(:rekeyed, last), at(:rekeyed, 0))
}
