import ../testing/model { reading_after }
import ./ball { Aim }
import ./sitting { Roll, Sitting, replay }
import ./visit { Verdict }

// For each first visit, some rolls that earn all three seals. A search found them.
const first_solutions: List<List<(Int, Int, Int)>> = [
  [(331, 32, 20), (289, -16, 83)],
  [(123, -16, 71), (306, 38, 67)],
  [(191, -70, 81), (334, 41, 92)],
  [(26, -20, 88), (326, 84, 87), (114, 33, 73)],
  [(179, 47, 97), (243, 10, 62), (283, -38, 93)],
  [(194, -25, 61), (40, 20, 100), (28, -27, 4)],
  [(208, -26, 54), (185, 52, 89), (281, -15, 37)],
]

// For each second visit, some rolls that earn all three seals. A search found them.
const second_solutions: List<List<(Int, Int, Int)>> = [
  [(331, 32, 20), (55, -38, 41), (300, 76, 83), (87, -12, 44)],
  [(41, 25, 58), (134, -39, 62), (48, 17, 28)],
  [(16, -75, 47), (107, -16, 59), (180, 51, 24)],
  [(225, 55, 22), (171, 78, 54), (57, -16, 42)],
  [(166, 3, 24), (348, 77, 9), (124, -27, 55)],
  [(341, -71, 17), (25, 59, 4), (68, 31, 59), (234, 78, 46), (296, -46, 55)],
  [(65, 84, 56), (165, -51, 46), (110, -42, 78), (70, 75, 38), (80, 49, 17)],
]

fn as_aims(solution: [(Int, Int, Int)]) -> List<Aim> {
  solution.map(((place, turn, push)) => Aim { place, turn, push })
}

test "every first visit's three seals can be won" {
  for i, visit in first_visits {
    expect visit.judge(reading_after(as_aims(first_solutions[i]), visit: visit)).seals() == 3
  }
}

test "every second visit's three seals can be won, by just the symbols that it asks for" {
  for i, visit in second_visits {
    reading = replay(visit, as_aims(second_solutions[i]).map(Roll.new))
    expect visit.judge(reading).seals() == 3 and reading.sheet.singed == visit.deal.chosen
  }
}

test "a second visit asks for three to five symbols in order, on its first visit's table" {
  expect second_visits.map(visit => visit.caller) == first_visits.map(visit => visit.caller)
  for i, visit in second_visits {
    (first, second) = (first_visits[i].deal.lay_out(), visit.deal.lay_out())
    expect second.sheet.rings.map((symbol, ring) => (symbol, ring.center))
      == first.sheet.rings.map((symbol, ring) => (symbol, ring.center))
    expect second.ornaments == first.ornaments and visit.foresight == first_visits[i].foresight
    expect 3 <= second.sheet.order.size <= 5 and first.sheet.order.is_empty()
  }
}

test "a saved sheet knows its visit" {
  for visit in visits { expect Sitting(visit, []).visit() == visit }
}

test "each of the fourteen visits has three replies of its own, whatever the par" {
  var all = Set<Text>()
  for visit in visits {
    for (is_fulfilled, is_clean) in [(true, true), (true, false), (false, false)] {
      verdict = Verdict { is_fulfilled, is_clean, is_swift: false }
      reply = visit.reply(verdict) else panic("{visit.title()} has no reply")
      expect visit.reply(Verdict { ..verdict, is_swift: is_fulfilled }) == reply
      all.add(reply)
    }
  }

  expect all.size == 42
}
