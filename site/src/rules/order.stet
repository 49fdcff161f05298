// Whether symbols were singed in the order that was asked for. Both lists name each symbol at most
// once, and an empty order asks for nothing. A rank is an index in the order, and a position is an
// index in the singed symbols. The name "out of turn" is kept because the page says it.
import ./symbol { Symbol }

// `early` was singed while `due` was the one that was due.
pub data Slip { early: Symbol, due: Symbol }

pub fn has_no_repeats(symbols: [Symbol]) -> Bool {
  claim result == (every later in 0..symbols.size {
    every earlier in 0..later { symbols[earlier] != symbols[later] }
  })

  for i, symbol in symbols {
    if symbols[..i].has(symbol) { return false }
  }

  true
}

// The symbol at this position was singed while one that's asked for before it wasn't yet.
pub spec fn is_out_of_turn(order: [Symbol], singed: [Symbol], position: Int) -> Bool {
  any rank in 0..order.size {
    order[rank] == singed[position]
      and any earlier in 0..rank { not singed[..position].has(order[earlier]) }
  }
}

pub spec fn has_slipped(order: [Symbol], singed: [Symbol]) -> Bool {
  any position in 0..singed.size { is_out_of_turn(order, singed, position) }
}

pub fn first_unsinged(order: [Symbol], singed: [Symbol]) -> Symbol? {
  claim (result is none) == (every symbol in order { singed.has(symbol) })
  claim if result is some(due) {
    not singed.has(due) and any rank in 0..order.size {
      order[rank] == due and every earlier in 0..rank { singed.has(order[earlier]) }
    }
  }

  order.first_where(symbol => not singed.has(symbol))
}

pub fn first_slip(order: [Symbol], singed: [Symbol]) -> Slip? {
  proved require has_no_repeats(order) and has_no_repeats(singed)
  claim (result is not none) == has_slipped(order, singed)

  // It names the first symbol that was out of turn, and the one that was due just then.
  claim if result is some(slip) {
    any position in 0..singed.size {
      singed[position] == slip.early
        and is_out_of_turn(order, singed, position)
        and (every earlier in 0..position { not is_out_of_turn(order, singed, earlier) })
        and first_unsinged(order, singed[..position]) == slip.due
    }
  }

  for position, symbol in singed {
    due = first_unsinged(order, singed[..position]) else continue
    if order.has(symbol) and symbol != due { return Slip { early: symbol, due } }
  }

  none
}

// Without a slip, any two symbols of the order were singed the right way round.
pub proof fn no_slip_no_swap(order: [Symbol], singed: [Symbol]) {
  require has_no_repeats(singed) and not has_slipped(order, singed)
  claim every later in 0..order.size {
    every earlier in 0..later {
      every i, one in singed {
        every j, other in singed {
          if one == order[earlier] and other == order[later] { i < j }
        }
      }
    }
  }
}

// A symbol's rank as its tag shows it. The fortune's badges have bare figures.
pub fn ordinal_of(order: [Symbol], symbol: Symbol) -> Text? {
  match try order.find(symbol) {
    0 => "1st"
    1 => "2nd"
    2 => "3rd"
    rank => "{rank + 1}th"
  }
}
