// The seven callers' fourteen visits. The second ones ask for an order.
import ./deal { Deal }
import ./symbol { Symbol }
import ./visit { Visit, Replies }

pub const first_visits: List<Visit> = [
  Visit {
    caller: "The Postmistress",
    request: "Thirty years I've carried other people's love letters. Is there nothing for me?",
    deal: Deal { chosen: [:letter, :heart], symbol_count: 6, ornament_count: 1, seed: 11 },
    par: 2,
    foresight: 11,
    replies: Replies {
      to_clean: "For me? With my own name on the front? Oh, I shall have to sit down.",
      to_mixed: "There's my letter, bless you. The rest must be meant for next door.",
      to_no_seal: "Nothing for me, then. Never mind, dear. There's always the second post.",
    },
  },
  Visit {
    caller: "The Deckhand",
    request: "We sail on Friday. Tell me I'll come home rich. Tell me I'll come home, at least.",
    deal: Deal { chosen: [:ship, :coin, :house], symbol_count: 8, ornament_count: 2, seed: 20 },
    par: 3,
    foresight: 6,
    replies: Replies {
      to_clean: "Home, and rich! I'll stand you a drink the night we dock.",
      to_mixed: "Home and rich, good. I don't like the look of that other cargo, though.",
      to_no_seal: "That's not all I'd hoped to hear. I believe I'll learn to swim by Friday.",
    },
  },
  Visit {
    caller: "The Farmer",
    request: "Nine weeks and not a drop. Other folk may fear a storm, but I'd pay for one.",
    deal: Deal { chosen: [:storm, :acorn, :cup], symbol_count: 8, ornament_count: 2, seed: 31 },
    par: 2,
    foresight: 5,
    replies: Replies {
      to_clean: "Rain, a crop and a harvest supper. I'd best go and mend the barn roof.",
      to_mixed: "I'll take the rain, and the rest with it. You never get a crop without weeds.",
      to_no_seal: "Hm. The almanac's no use either, but at least it lights the stove.",
    },
  },
  Visit {
    caller: "The Inspector",
    request: "I don't believe in any of this, madam. Now then: who took the bishop's spoons?",
    deal: Deal {
      chosen: [:eye, :serpent, :key, :letter],
      symbol_count: 10,
      ornament_count: 3,
      seed: 45,
    },
    par: 3,
    foresight: 4,
    replies: Replies {
      to_clean: "Pure coincidence, madam. Kindly repeat it slowly, for my notebook.",
      to_mixed: "A promising lead, madam, among a good deal that no court would admit.",
      to_no_seal: "Just as I thought, madam. I shall go back to questioning the butler.",
    },
  },
  Visit {
    caller: "The Understudy",
    request: "I wish the leading lady no harm. Only a small falling-out, and her dressing room.",
    deal: Deal {
      chosen: [:dagger, :hourglass, :coin, :crown],
      symbol_count: 10,
      ornament_count: 3,
      seed: 51,
    },
    par: 3,
    foresight: 4,
    replies: Replies {
      to_clean: "Oh, the poor darling, how dreadful for her! I happen to know all her lines.",
      to_mixed: "The part is mine! Though I don't recall those other scenes in the script.",
      to_no_seal: "Third shepherdess again, then. I shall be magnificent, and nobody will look.",
    },
  },
  Visit {
    caller: "A Lady in a Veil",
    request: "Suppose that a queen wished to run off with her cook. I ask for a friend.",
    deal: Deal {
      chosen: [:crown, :ship, :key, :cup, :heart],
      symbol_count: 12,
      ornament_count: 4,
      seed: 63,
    },
    par: 4,
    foresight: 3,
    replies: Replies {
      to_clean: "We are delighted. That is, my friend is. She'll start packing the saucepans.",
      to_mixed: "My friend is obliged, but you have seen rather more than she asked you to.",
      to_no_seal: "Then my friend must stay and open Parliament. We were never here.",
    },
  },
  Visit {
    caller: "The Fortune Teller",
    request: "So it's you who has been scorching my paper. Go on, then. Nobody ever reads mine.",
    deal: Deal {
      chosen: [:eye, :hourglass, :acorn, :house, :heart],
      symbol_count: 12,
      ornament_count: 4,
      seed: 73,
    },
    par: 3,
    foresight: 3,
    replies: Replies {
      to_clean: "Well, now. Forty years at this table, and that's the first I've believed.",
      to_mixed: "All true, and a bit extra. I used to pad them out myself, dear.",
      to_no_seal: "That's good paper you've spoiled. Slower, child. Let the light do the work.",
    },
  },
]

// These are in the same order as the first visits.
pub const second_visits: List<Visit> = [
  come_back(
    first_visits[0],
    request: "He wrote! From overseas! Let him write again, then send the fare, and only then may I lose my heart.",
    order: [:letter, :ship, :heart],
    par: 4,
    replies: Replies {
      to_clean: "The letter, the ship, and then him. Somebody else can sort the post on Monday!",
      to_mixed: "A few more stops than I'd have liked, but I'm delivered to the right address.",
      to_no_seal: "Oh dear, that's been badly sorted. I'll not hand in my satchel just yet.",
    },
  ),
  come_back(
    first_visits[1],
    request: "Home, and rich for a week. Then I bought a treasure map. If the man's a liar, let me sail anyway, and find it.",
    order: [:serpent, :ship, :coin],
    par: 4,
    replies: Replies {
      to_clean: "Swindled, shipped out and rich anyway! I can't wait to see his face.",
      to_mixed: "There's my treasure! Funny, the map said nothing about the rest of it.",
      to_no_seal: "So that's not the way to the gold. I may have had the map upside down.",
    },
  ),
  come_back(
    first_visits[2],
    request: "It poured, and I've one pumpkin seed left. Let it sprout, take its time and win a prize. Then we'll eat it.",
    order: [:acorn, :hourglass, :crown, :cup],
    par: 5,
    replies: Replies {
      to_clean: "Sown, grown, crowned and eaten, all in due season. I'll save you a slice.",
      to_mixed: "A prize is a prize, even with a few slugs on it. I'll fetch the big pot.",
      to_no_seal: "No, that's not how things grow. It'll be turnips again.",
    },
  ),
  come_back(
    first_visits[3],
    request: "A lucky guess, madam, but he's gone to ground. I need a key, then the house, then the proof, and then my man.",
    order: [:key, :house, :eye, :serpent],
    par: 5,
    replies: Replies {
      to_clean: "Key, house, proof, culprit. Madam, have you considered a career in the police?",
      to_mixed: "I have my man, madam, and several other matters that will mean paperwork.",
      to_no_seal: "That would never stand up in court, madam. The bishop must stir with a fork.",
    },
  ),
  come_back(
    first_visits[4],
    request: "I have her dressing room, and I miss her. Let the storm break. Then a note, a supper, and all forgiven.",
    order: [:storm, :letter, :cup, :heart],
    par: 5,
    replies: Replies {
      to_clean: "Thunder, a note, oysters and an embrace! I may cry, and without the onion.",
      to_mixed: "She forgives me! The plot wanders a little, but what a last act.",
      to_no_seal: "No, no, that isn't how the scene goes. From the top, darling, please.",
    },
  ),
  come_back(
    first_visits[5],
    request: "My friend got away. She'd like a boat, a key, a little inn and a full table. And then, perhaps, a cradle.",
    order: [:ship, :key, :house, :cup, :acorn],
    par: 6,
    replies: Replies {
      to_clean: "An inn, and a cradle by the stove. Oh, bother the veil. There is no friend.",
      to_mixed: "It's more than my friend ordered, but Cook can make something of anything.",
      to_no_seal: "My friend didn't give up a throne for that. She'll wait for another tide.",
    },
  ),
  come_back(
    first_visits[6],
    request: "You'll do, so I can retire. One last winter, then a medal, a pension, a slow boat and a house at the end of it.",
    order: [:hourglass, :crown, :coin, :ship, :house],
    par: 6,
    replies: Replies {
      to_clean: "Every word in its place. The table's yours, dear. Keep the ball out of the sun.",
      to_mixed: "I get there in the end, by the scenic road. Take the table, and do practice.",
      to_no_seal: "I'll unpack, shall I? It seems you need me for another winter.",
    },
  ),
]

// Every visit, in the order that "Next caller" takes them.
pub const visits = first_visits + second_visits

fn come_back(
  first: Visit,
  request: Str,
  order: [Symbol],
  par: Int,
  take replies: Replies,
) -> Visit {
  deal = Deal { ..first.deal, chosen: order, is_ordered: true, laid_out_for: first.deal.chosen }
  Visit { ..first, is_second: true, request, deal, par, replies }
}
