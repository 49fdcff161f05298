// The callers' second visits, which ask for an order.
import ./caller { Caller, callers }
import ./deal { Deal }
import ./symbol { Symbol }

// These are in the same order as the first visits.
pub const second_visits: List<Caller> = [
  come_back(
    callers[0],
    request: "He wrote! From overseas! Let him write again, then send the fare, and only then may I lose my heart.",
    order: [:letter, :ship, :heart],
    par: 4,
  ),
  come_back(
    callers[1],
    request: "Home, and rich for a week. Then I bought a treasure map. If the man's a liar, let me sail anyway, and find it.",
    order: [:serpent, :ship, :coin],
    par: 4,
  ),
  come_back(
    callers[2],
    request: "It poured, and I've one pumpkin seed left. Let it sprout, take its time and win a prize. Then we'll eat it.",
    order: [:acorn, :hourglass, :crown, :cup],
    par: 5,
  ),
  come_back(
    callers[3],
    request: "A lucky guess, madam, but he's gone to ground. I need a key, then the house, then the proof, and then my man.",
    order: [:key, :house, :eye, :serpent],
    par: 5,
  ),
  come_back(
    callers[4],
    request: "I have her dressing room, and I miss her. Let the storm break. Then a note, a supper, and all forgiven.",
    order: [:storm, :letter, :cup, :heart],
    par: 5,
  ),
  come_back(
    callers[5],
    request: "My friend got away. She'd like a boat, a key, a little inn and a full table. And then, perhaps, a cradle.",
    order: [:ship, :key, :house, :cup, :acorn],
    par: 6,
  ),
  come_back(
    callers[6],
    request: "You'll do, so I can retire. One last winter, then a medal, a pension, a slow boat and a house at the end of it.",
    order: [:hourglass, :crown, :coin, :ship, :house],
    par: 6,
  ),
]

// Every visit, in the order that "Next caller" takes them.
pub const visits = callers + second_visits

fn come_back(first: Caller, request: Str, order: [Symbol], par: Int) -> Caller {
  deal = Deal { ..first.deal, chosen: order, is_ordered: true, laid_out_for: first.deal.chosen }
  Caller { ..first, is_back: true, request, deal, par }
}
