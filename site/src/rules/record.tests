import ./visit { yourself }
import ./visits { first_visits, second_visits }

type Door = Int where 0 <= it < 14

test "after any awards, each visit has its own best, and the doors follow the seals" (
  awards: List<(Door, SealCount)>,
) {
  var record = Record {}, best = List.filled(14, 0)
  for (door, seals) in awards {
    record.award(visits[door], seals)
    best[door] = max(best[door], seals)
  }

  record.award(yourself([:letter, :ship, :heart], 11, true), 3)
  expect visits.map(visit => Int(record.best(visit))) == best

  open = List.filled_by(14, door => door).filter(door => door < 7 or best[door - 7] > 0)
  expect visits.filter(visit => record.is_open(visit)) == open.map(door => visits[door])
  expect record.first_without_a_seal() == visits[open.first_where(door => best[door] == 0) else 0]
  for door, visit in visits {
    expect record.next_after(visit) == open.first_where(later => later > door).map(i => visits[i])
  }
}

test "a new tab goes on to the second visits, and back to the very first once all have seals" {
  var record = Record {}
  for visit in visits {
    expect record.first_without_a_seal() == visit
    record.award(visit, 1)
  }

  expect record.first_without_a_seal() == first_visits[0]
  expect record.next_after(second_visits[6]) is none
  expect record.next_after(yourself([:key], 1, false)) is none
}
