// The people who come for a fortune, and how a reading for one of them is judged.
import ./deal { Deal }
import ./order { has_slipped }
import ./reading { Reading }
import ./symbol { Symbol }

// A caller on one visit. `par` is how many rolls earn the third seal. `foresight` is how many
// seconds of a roll are shown in advance.
pub data Caller {
  name: Text,
  is_back: Bool = false,
  request: Text,
  deal: Deal,
  par: Int,
  foresight: Int,
}

// Sheets and seals are saved under this.
pub fn Caller.title(self) -> Text {
  if @is_back { "{@name}, second visit" } else { @name }
}

// The first visits.
pub const callers: List<Caller> = [
  Caller {
    name: "The Postmistress",
    request: "Thirty years I've carried other people's love letters. Is there nothing for me?",
    deal: Deal { chosen: [:letter, :heart], symbol_count: 6, ornament_count: 1, seed: 11 },
    par: 2,
    foresight: 11,
  },
  Caller {
    name: "The Deckhand",
    request: "We sail on Friday. Tell me I'll come home rich. Tell me I'll come home, at least.",
    deal: Deal { chosen: [:ship, :coin, :house], symbol_count: 8, ornament_count: 2, seed: 20 },
    par: 3,
    foresight: 6,
  },
  Caller {
    name: "The Farmer",
    request: "Nine weeks and not a drop. Other folk may fear a storm, but I'd pay for one.",
    deal: Deal { chosen: [:storm, :acorn, :cup], symbol_count: 8, ornament_count: 2, seed: 31 },
    par: 2,
    foresight: 5,
  },
  Caller {
    name: "The Inspector",
    request: "I don't believe in any of this, madam. Now then: who took the bishop's spoons?",
    deal: Deal {
      chosen: [:eye, :serpent, :key, :letter],
      symbol_count: 10,
      ornament_count: 3,
      seed: 45,
    },
    par: 3,
    foresight: 4,
  },
  Caller {
    name: "The Understudy",
    request: "I wish the leading lady no harm. Only a small falling-out, and her dressing room.",
    deal: Deal {
      chosen: [:dagger, :hourglass, :coin, :crown],
      symbol_count: 10,
      ornament_count: 3,
      seed: 51,
    },
    par: 3,
    foresight: 4,
  },
  Caller {
    name: "A Lady in a Veil",
    request: "Suppose that a queen wished to run off with her cook. I ask for a friend.",
    deal: Deal {
      chosen: [:crown, :ship, :key, :cup, :heart],
      symbol_count: 12,
      ornament_count: 4,
      seed: 63,
    },
    par: 4,
    foresight: 3,
  },
  Caller {
    name: "The Fortune Teller",
    request: "So it's you who has been scorching my paper. Go on, then. Nobody ever reads mine.",
    deal: Deal {
      chosen: [:eye, :hourglass, :acorn, :house, :heart],
      symbol_count: 12,
      ornament_count: 4,
      seed: 73,
    },
    par: 3,
    foresight: 3,
  },
]

pub type SealCount = Int where 0 <= it <= 3

// The three seals that a reading can earn.
pub data Verdict { is_fulfilled: Bool, is_clean: Bool, is_swift: Bool }

pub fn Verdict.seals(self) -> SealCount { Int(@is_fulfilled) + Int(@is_clean) + Int(@is_swift) }

pub fn Caller.judge(self, reading: Reading) -> Verdict {
  spec sheet = reading.sheet
  claim result.is_fulfilled
    == (not has_slipped(sheet.order, sheet.singed) and every symbol, ring in sheet.rings {
      if ring.is_chosen { sheet.heat(symbol) > 451 }
    })

  claim result.is_clean
    == (result.is_fulfilled and every symbol, ring in sheet.rings {
      if not ring.is_chosen { sheet.heat(symbol) <= 451 }
    })

  claim result.is_swift == (result.is_fulfilled and reading.rolls_done <= @par)

  is_fulfilled = reading.sheet.missing().is_empty() and reading.sheet.slip() is none
  Verdict {
    is_fulfilled,
    is_clean: is_fulfilled and reading.sheet.strays().is_empty(),
    is_swift: is_fulfilled and reading.rolls_done <= @par,
  }
}

pub const most_wishes = 5

// The player as a caller, who has chosen the symbols.
pub fn yourself(take wishes: List<Symbol>, seed: Int, is_ordered: Bool) -> Caller {
  require 1 <= wishes.size <= most_wishes

  Caller {
    name: "Yourself",
    request: "Nobody's looking. It can't hurt to give fate a little push.",
    par: wishes.size + 1,
    foresight: 5,
    deal: Deal { chosen: wishes, symbol_count: 10, ornament_count: 3, seed, is_ordered },
  }
}
