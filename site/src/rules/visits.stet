// The callers' second visits, which ask for an order.
import ./caller { Caller, Replies, callers }
import ./deal { Deal }
import ./symbol { Symbol }

// These are in the same order as the first visits.
pub const second_visits: List<Caller> = [
  come_back(
    callers[0],
    request: "He wrote! From overseas! Let him write again, then send the fare, and only then may I lose my heart.",
    order: [:letter, :ship, :heart],
    par: 4,
    replies: Replies {
      to_clean: "The letter, the ship, and then him. Somebody else can sort the post on Monday!",
      to_mixed: "A few more stops than I'd have liked, but I'm delivered to the right address.",
      to_no_seal: "Oh dear, that's been badly sorted. I'll not hand in my satchel just yet.",
    },
  ),
  come_back(
    callers[1],
    request: "Home, and rich for a week. Then I bought a treasure map. If the man's a liar, let me sail anyway, and find it.",
    order: [:serpent, :ship, :coin],
    par: 4,
    replies: Replies {
      to_clean: "Swindled, shipped out and rich anyway! I can't wait to see his face.",
      to_mixed: "There's my treasure! Funny, the map said nothing about the rest of it.",
      to_no_seal: "So that's not the way to the gold. I may have had the map upside down.",
    },
  ),
  come_back(
    callers[2],
    request: "It poured, and I've one pumpkin seed left. Let it sprout, take its time and win a prize. Then we'll eat it.",
    order: [:acorn, :hourglass, :crown, :cup],
    par: 5,
    replies: Replies {
      to_clean: "Sown, grown, crowned and eaten, all in due season. I'll save you a slice.",
      to_mixed: "A prize is a prize, even with a few slugs on it. I'll fetch the big pot.",
      to_no_seal: "No, that's not how things grow. It'll be turnips again.",
    },
  ),
  come_back(
    callers[3],
    request: "A lucky guess, madam, but he's gone to ground. I need a key, then the house, then the proof, and then my man.",
    order: [:key, :house, :eye, :serpent],
    par: 5,
    replies: Replies {
      to_clean: "Key, house, proof, culprit. Madam, have you considered a career in the police?",
      to_mixed: "I have my man, madam, and several other matters that will mean paperwork.",
      to_no_seal: "That would never stand up in court, madam. The bishop must stir with a fork.",
    },
  ),
  come_back(
    callers[4],
    request: "I have her dressing room, and I miss her. Let the storm break. Then a note, a supper, and all forgiven.",
    order: [:storm, :letter, :cup, :heart],
    par: 5,
    replies: Replies {
      to_clean: "Thunder, a note, oysters and an embrace! I may cry, and without the onion.",
      to_mixed: "She forgives me! The plot wanders a little, but what a last act.",
      to_no_seal: "No, no, that isn't how the scene goes. From the top, darling, please.",
    },
  ),
  come_back(
    callers[5],
    request: "My friend got away. She'd like a boat, a key, a little inn and a full table. And then, perhaps, a cradle.",
    order: [:ship, :key, :house, :cup, :acorn],
    par: 6,
    replies: Replies {
      to_clean: "An inn, and a cradle by the stove. Oh, bother the veil. There is no friend.",
      to_mixed: "It's more than my friend ordered, but Cook can make something of anything.",
      to_no_seal: "My friend didn't give up a throne for that. She'll wait for another tide.",
    },
  ),
  come_back(
    callers[6],
    request: "You'll do, so I can retire. One last winter, then a medal, a pension, a slow boat and a house at the end of it.",
    order: [:hourglass, :crown, :coin, :ship, :house],
    par: 6,
    replies: Replies {
      to_clean: "Every word in its place. The table's yours, dear. Keep the ball out of the sun.",
      to_mixed: "I get there in the end, by the scenic road. Take the table, and do practice.",
      to_no_seal: "I'll unpack, shall I? It seems you need me for another winter.",
    },
  ),
]

// Every visit, in the order that "Next caller" takes them.
pub const visits = callers + second_visits

fn come_back(
  first: Caller,
  request: Str,
  order: [Symbol],
  par: Int,
  take replies: Replies,
) -> Caller {
  deal = Deal { ..first.deal, chosen: order, is_ordered: true, laid_out_for: first.deal.chosen }
  Caller { ..first, is_back: true, request, deal, par, replies }
}
