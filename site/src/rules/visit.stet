// One visit by a caller who has come for a fortune, and how its reading is judged.
import ./deal { Deal }
import ./fortune
import ./order { has_slipped, no_slip_no_swap }
import ./reading { Reading }
import ./symbol { Symbol }

// `caller` is the caller's name. `par` is how many rolls earn the third seal. `foresight` is how
// many seconds of a roll are shown in advance.
pub data Visit {
  caller: Text,
  is_second: Bool = false,
  request: Text,
  deal: Deal,
  par: Int,
  foresight: Int,
  replies: Replies? = none,
}

// `to_no_seal` has to suit both a slip and a day that ran out.
pub data Replies { to_clean: Text, to_mixed: Text, to_no_seal: Text }

// Sheets and seals are saved under this, so a title can't be reworded.
pub fn Visit.title(self) -> Text {
  if @is_second { "{@caller}, second visit" } else { @caller }
}

pub type SealCount = Int where 0 <= it <= 3

// The three seals that a reading can earn.
pub data Verdict { is_fulfilled: Bool, is_clean: Bool, is_swift: Bool }

pub fn Verdict.seals(self) -> SealCount { Int(@is_fulfilled) + Int(@is_clean) + Int(@is_swift) }

pub fn Visit.judge(self, reading: Reading) -> Verdict {
  spec sheet = reading.sheet
  claim result.is_fulfilled
    == (not has_slipped(sheet.order, sheet.singed) and every symbol, ring in sheet.rings {
      if ring.is_chosen { sheet.heat(symbol) > 451 }
    })

  claim result.is_clean
    == (result.is_fulfilled and every symbol, ring in sheet.rings {
      if not ring.is_chosen { sheet.heat(symbol) <= 451 }
    })

  claim result.is_swift == (result.is_fulfilled and reading.rolls_done <= @par)

  is_fulfilled = reading.sheet.missing().is_empty() and reading.sheet.slip() is none
  Verdict {
    is_fulfilled,
    is_clean: is_fulfilled and reading.sheet.strays().is_empty(),
    is_swift: is_fulfilled and reading.rolls_done <= @par,
  }
}

// Nobody gets a seal for a fortune that lacks a symbol of the order, or has two of them swapped.
pub proof fn a_seal_means_the_order_was_told(visit: Visit, reading: Reading) {
  require visit.judge(reading).seals() > 0

  spec order = reading.sheet.order
  spec told = fortune.tell(reading.sheet)
  claim every symbol in order {
    any line in told { line.symbol == symbol }
  }

  claim every later in 0..order.size {
    every earlier in 0..later {
      every i, one in told {
        every j, other in told {
          if one.symbol == order[earlier] and other.symbol == order[later] { i < j }
        }
      }
    }
  }

  no_slip_no_swap(order, reading.sheet.singed)
  prove every symbol in order { reading.sheet.singed.has(symbol) }
}

// What the caller says to a finished reading. You say nothing to your own.
pub fn Visit.reply(self, verdict: Verdict) -> Text? {
  replies = try @replies
  if not verdict.is_fulfilled { return replies.to_no_seal }
  if verdict.is_clean { replies.to_clean } else { replies.to_mixed }
}

pub const most_wishes = 5

// A visit whose caller is the player, who has chosen the symbols.
pub fn yourself(take wishes: List<Symbol>, seed: Int, is_ordered: Bool) -> Visit {
  require 1 <= wishes.size <= most_wishes

  Visit {
    caller: "Yourself",
    request: "Nobody's looking. It can't hurt to give fate a little push.",
    par: wishes.size + 1,
    foresight: 5,
    deal: Deal { chosen: wishes, symbol_count: 10, ornament_count: 3, seed, is_ordered },
  }
}
