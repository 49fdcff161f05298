// The paper: what's printed on it, what has been burned into it, and which symbols are singed.
import ./order { Slip, first_slip, has_no_repeats }
import ./symbol { Symbol }
import ./vector { Vector }

// A symbol is singed once its heat has passed this. Reaching it isn't enough.
pub const threshold = 451

pub const paper_radius = 410.0
pub const ring_radius = 42.0

// What the focus gives the paper in one tick.
pub type Heat = Int where 1 <= it <= 24

// One tick's worth of scorching. `from` is where the focus burned in the tick before, and is none
// if the line starts here.
pub data Mark { at: Vector, heat: Heat, hour: Int, from: Vector? = none }

// This is 1 for the hottest mark.
pub fn Mark.strength(self) -> F64 { F64(@heat) / 24.0 }

// The circle that a symbol is printed in. Every mark inside it heats the symbol.
pub data Ring { center: Vector, is_chosen: Bool }

pub fn Ring.covers(self, point: Vector) -> Bool { @center.distance_to(point) <= ring_radius }

fn Ring.heat_from(self, mark: Mark) -> Int {
  if @covers(mark.at) { mark.heat } else { 0 }
}

// Other files can't write these fields, so `scorch` is the only way to change a sheet.
pub type Sheet {
  pub readonly rings: Map<Symbol, Ring>,
  // The chosen symbols, in the order that's asked for. It's empty if any order will do.
  pub readonly order: List<Symbol> = [],
  pub readonly marks: List<Mark> = [],
  pub readonly singed: List<Symbol> = [],
  heats: Map<Symbol, Int> = Map(),
}
  // A symbol's heat is the sum of all the marks that were ever made in its ring.
  claim every symbol, ring in @rings {
    (@heats.get(symbol) else 0)
      == @marks.sum(mark => if ring.covers(mark.at) { mark.heat } else { 0 })
  }
  claim every symbol, _ in @heats { @rings.has(symbol) }
  // The singed symbols are just those whose heat has passed the threshold.
  claim every symbol: Symbol {
    @singed.has(symbol) == ((@heats.get(symbol) else 0) > threshold)
  }
  // No symbol counts twice.
  claim every later in 0..@singed.size {
    every earlier in 0..later { @singed[earlier] != @singed[later] }
  }
  claim @order.is_empty() or lists_the_chosen(@order, @rings)

fn lists_the_chosen(order: [Symbol], rings: Map<Symbol, Ring>) -> Bool {
  has_no_repeats(order)
    and order.all(symbol => rings.has(symbol))
    and rings.all((symbol, ring) => ring.is_chosen == order.has(symbol))
}

pub fn Sheet.new(take rings: Map<Symbol, Ring>, take order: List<Symbol> = []) -> Sheet {
  require order.is_empty() or lists_the_chosen(order, rings)
  claim result.marks.is_empty() and result.singed.is_empty() and result.order == order

  Sheet { rings, order }
}

pub fn Sheet.heat(self, symbol: Symbol) -> Int { @heats.get(symbol) else 0 }

pub fn Sheet.scorch(edit self, mark: Mark) {
  // Marks never fade: the old ones stay as they were, and no symbol cools.
  claim identical(@marks, old @marks + [mark])
  claim every symbol: Symbol { @heat(symbol) >= (old self).heat(symbol) }

  // A newly singed symbol goes after all those that were singed before it.
  claim @singed.size >= old @singed.size
  claim every i, symbol in old @singed { @singed[i] == symbol }
  claim identical(@rings, old @rings) and @order == old @order

  for symbol, ring in @rings {
    invariant every each, its_ring in @rings {
      gain = if _rest.has(each) { 0 } else { its_ring.heat_from(mark) }
      (@heats.get(each) else 0) == (old self).heat(each) + gain
    }

    before = @heats.get(symbol) else 0
    after = before + ring.heat_from(mark)
    @heats[symbol] = after
    if before <= threshold < after { @singed.push(symbol) }
  }

  @marks.push(mark)
}

pub fn Sheet.is_chosen(self, symbol: Symbol) -> Bool { @rings.get(symbol)?.is_chosen else false }

// The symbols to singe, and those to spare.
pub fn Sheet.chosen(self) -> List<Symbol> {
  claim every symbol: Symbol { result.has(symbol) == @is_chosen(symbol) }

  if @order.is_empty() { @rings.keys().filter(symbol => @is_chosen(symbol)) } else { @order }
}

pub fn Sheet.others(self) -> List<Symbol> { @rings.keys().filter(symbol => not @is_chosen(symbol)) }

// The chosen symbols that aren't singed yet.
pub fn Sheet.missing(self) -> List<Symbol> {
  claim result.is_empty() == (every symbol, ring in @rings {
    if ring.is_chosen { @heat(symbol) > 451 }
  })

  @chosen().filter(symbol => not @singed.has(symbol))
}

// The singed symbols that should have been spared.
pub fn Sheet.strays(self) -> List<Symbol> {
  claim result.is_empty() == (every symbol, ring in @rings {
    if not ring.is_chosen { @heat(symbol) <= 451 }
  })

  @singed.filter(symbol => not @is_chosen(symbol))
}

pub fn Sheet.slip(self) -> Slip? { first_slip(@order, @singed) }

pub fn Sheet.singed_since(self, earlier: Sheet) -> List<Symbol> {
  claim every symbol: Symbol {
    result.has(symbol) == (earlier.heat(symbol) <= 451 < @heat(symbol))
  }

  @singed.filter(symbol => not earlier.singed.has(symbol))
}
