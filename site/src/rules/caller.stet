// The people who come for a fortune, and how a reading for one of them is judged.
import ./deal { Deal }
import ./fortune
import ./order { has_slipped, no_slip_no_swap }
import ./reading { Reading }
import ./symbol { Symbol }

// A caller on one visit. `par` is how many rolls earn the third seal. `foresight` is how many
// seconds of a roll are shown in advance.
pub data Caller {
  name: Text,
  is_back: Bool = false,
  request: Text,
  deal: Deal,
  par: Int,
  foresight: Int,
  replies: Replies? = none,
}

// `to_no_seal` has to suit both a slip and a day that ran out.
pub data Replies { to_clean: Text, to_mixed: Text, to_no_seal: Text }

// Sheets and seals are saved under this.
pub fn Caller.title(self) -> Text {
  if @is_back { "{@name}, second visit" } else { @name }
}

// The first visits.
pub const callers: List<Caller> = [
  Caller {
    name: "The Postmistress",
    request: "Thirty years I've carried other people's love letters. Is there nothing for me?",
    deal: Deal { chosen: [:letter, :heart], symbol_count: 6, ornament_count: 1, seed: 11 },
    par: 2,
    foresight: 11,
    replies: Replies {
      to_clean: "For me? With my own name on the front? Oh, I shall have to sit down.",
      to_mixed: "There's my letter, bless you. The rest must be meant for next door.",
      to_no_seal: "Nothing for me, then. Never mind, dear. There's always the second post.",
    },
  },
  Caller {
    name: "The Deckhand",
    request: "We sail on Friday. Tell me I'll come home rich. Tell me I'll come home, at least.",
    deal: Deal { chosen: [:ship, :coin, :house], symbol_count: 8, ornament_count: 2, seed: 20 },
    par: 3,
    foresight: 6,
    replies: Replies {
      to_clean: "Home, and rich! I'll stand you a drink the night we dock.",
      to_mixed: "Home and rich, good. I don't like the look of that other cargo, though.",
      to_no_seal: "That's not all I'd hoped to hear. I believe I'll learn to swim by Friday.",
    },
  },
  Caller {
    name: "The Farmer",
    request: "Nine weeks and not a drop. Other folk may fear a storm, but I'd pay for one.",
    deal: Deal { chosen: [:storm, :acorn, :cup], symbol_count: 8, ornament_count: 2, seed: 31 },
    par: 2,
    foresight: 5,
    replies: Replies {
      to_clean: "Rain, a crop and a harvest supper. I'd best go and mend the barn roof.",
      to_mixed: "I'll take the rain, and the rest with it. You never get a crop without weeds.",
      to_no_seal: "Hm. The almanac's no use either, but at least it lights the stove.",
    },
  },
  Caller {
    name: "The Inspector",
    request: "I don't believe in any of this, madam. Now then: who took the bishop's spoons?",
    deal: Deal {
      chosen: [:eye, :serpent, :key, :letter],
      symbol_count: 10,
      ornament_count: 3,
      seed: 45,
    },
    par: 3,
    foresight: 4,
    replies: Replies {
      to_clean: "Pure coincidence, madam. Kindly repeat it slowly, for my notebook.",
      to_mixed: "A promising lead, madam, among a good deal that no court would admit.",
      to_no_seal: "Just as I thought, madam. I shall go back to questioning the butler.",
    },
  },
  Caller {
    name: "The Understudy",
    request: "I wish the leading lady no harm. Only a small falling-out, and her dressing room.",
    deal: Deal {
      chosen: [:dagger, :hourglass, :coin, :crown],
      symbol_count: 10,
      ornament_count: 3,
      seed: 51,
    },
    par: 3,
    foresight: 4,
    replies: Replies {
      to_clean: "Oh, the poor darling, how dreadful for her! I happen to know all her lines.",
      to_mixed: "The part is mine! Though I don't recall those other scenes in the script.",
      to_no_seal: "Third shepherdess again, then. I shall be magnificent, and nobody will look.",
    },
  },
  Caller {
    name: "A Lady in a Veil",
    request: "Suppose that a queen wished to run off with her cook. I ask for a friend.",
    deal: Deal {
      chosen: [:crown, :ship, :key, :cup, :heart],
      symbol_count: 12,
      ornament_count: 4,
      seed: 63,
    },
    par: 4,
    foresight: 3,
    replies: Replies {
      to_clean: "We are delighted. That is, my friend is. She'll start packing the saucepans.",
      to_mixed: "My friend is obliged, but you have seen rather more than she asked you to.",
      to_no_seal: "Then my friend must stay and open Parliament. We were never here.",
    },
  },
  Caller {
    name: "The Fortune Teller",
    request: "So it's you who has been scorching my paper. Go on, then. Nobody ever reads mine.",
    deal: Deal {
      chosen: [:eye, :hourglass, :acorn, :house, :heart],
      symbol_count: 12,
      ornament_count: 4,
      seed: 73,
    },
    par: 3,
    foresight: 3,
    replies: Replies {
      to_clean: "Well, now. Forty years at this table, and that's the first I've believed.",
      to_mixed: "All true, and a bit extra. I used to pad them out myself, dear.",
      to_no_seal: "That's good paper you've spoiled. Slower, child. Let the light do the work.",
    },
  },
]

pub type SealCount = Int where 0 <= it <= 3

// The three seals that a reading can earn.
pub data Verdict { is_fulfilled: Bool, is_clean: Bool, is_swift: Bool }

pub fn Verdict.seals(self) -> SealCount { Int(@is_fulfilled) + Int(@is_clean) + Int(@is_swift) }

pub fn Caller.judge(self, reading: Reading) -> Verdict {
  spec sheet = reading.sheet
  claim result.is_fulfilled
    == (not has_slipped(sheet.order, sheet.singed) and every symbol, ring in sheet.rings {
      if ring.is_chosen { sheet.heat(symbol) > 451 }
    })

  claim result.is_clean
    == (result.is_fulfilled and every symbol, ring in sheet.rings {
      if not ring.is_chosen { sheet.heat(symbol) <= 451 }
    })

  claim result.is_swift == (result.is_fulfilled and reading.rolls_done <= @par)

  is_fulfilled = reading.sheet.missing().is_empty() and reading.sheet.slip() is none
  Verdict {
    is_fulfilled,
    is_clean: is_fulfilled and reading.sheet.strays().is_empty(),
    is_swift: is_fulfilled and reading.rolls_done <= @par,
  }
}

// Nobody gets a seal for a fortune that lacks a symbol of the order, or has two of them swapped.
pub proof fn a_seal_means_the_order_was_told(caller: Caller, reading: Reading) {
  require caller.judge(reading).seals() > 0

  spec order = reading.sheet.order
  spec told = fortune.tell(reading.sheet)
  claim every symbol in order {
    any line in told { line.symbol == symbol }
  }

  claim every later in 0..order.size {
    every earlier in 0..later {
      every i, one in told {
        every j, other in told {
          if one.symbol == order[earlier] and other.symbol == order[later] { i < j }
        }
      }
    }
  }

  no_slip_no_swap(order, reading.sheet.singed)
  prove every symbol in order { reading.sheet.singed.has(symbol) }
}

// What the caller says to a finished reading. You say nothing to your own.
pub fn Caller.reply(self, verdict: Verdict) -> Text? {
  replies = try @replies
  if not verdict.is_fulfilled { return replies.to_no_seal }
  if verdict.is_clean { replies.to_clean } else { replies.to_mixed }
}

pub const most_wishes = 5

// The player as a caller, who has chosen the symbols.
pub fn yourself(take wishes: List<Symbol>, seed: Int, is_ordered: Bool) -> Caller {
  require 1 <= wishes.size <= most_wishes

  Caller {
    name: "Yourself",
    request: "Nobody's looking. It can't hurt to give fate a little push.",
    par: wishes.size + 1,
    foresight: 5,
    deal: Deal { chosen: wishes, symbol_count: 10, ornament_count: 3, seed, is_ordered },
  }
}
