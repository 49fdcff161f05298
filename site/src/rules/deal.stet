// Lays out a fresh sheet, and hangs the ornaments. The same deal always gives the same table.
import random
import ./ornament { Ornament, Shape }
import ./reading { Reading }
import ./sheet { Ring, Sheet }
import ./symbol { Symbol }
import ./vector { Vector }

// The sheet has the chosen symbols, and enough others to make `symbol_count` in all.
pub data Deal {
  chosen: List<Symbol>,
  symbol_count: Int,
  ornament_count: Int,
  seed: Int,
  // Whether the chosen symbols have to be singed in the order that they're listed.
  is_ordered: Bool = false,
  // The sheet has the symbols that it would if these were the chosen ones, in the same places.
  laid_out_for: List<Symbol>? = none,
} where chosen.size <= symbol_count <= 12 and 0 <= ornament_count <= 4

pub fn Deal.lay_out(self) -> Reading {
  claim if @is_ordered { result.sheet.order == @chosen } else { result.sheet.order.is_empty() }

  var rng = random.new(@seed)
  wanted = @laid_out_for else @chosen
  others = Symbol.all.filter(symbol => not wanted.has(symbol))
  symbols = wanted + rng.sample(others, @symbol_count - wanted.size)
  centers = ring_centers(symbols.size, edit rng)

  var rings = Map<Symbol, Ring>()
  for i, symbol in symbols {
    rings[symbol] = Ring { center: centers[i], is_chosen: @chosen.has(symbol) }
  }

  sheet = if @is_ordered { Sheet(rings, order: @chosen) } else { Sheet(rings) }
  Reading(sheet, hang_ornaments(@ornament_count, edit rng))
}

// The rings zigzag round the sheet. The middle stays clear, since every roll ends there.
fn ring_centers(count: Size, edit rng: random.Rng) -> List<Vector> {
  first_bearing = 360.0 * rng.float()
  var centers = List<Vector>()
  for i in 0..count {
    bearing = first_bearing + 360.0 * F64(i) / F64(count) + 8.0 * rng.float()
    centers.push(Vector.toward(bearing, length: [292.0, 180.0][i % 2] + 28.0 * rng.float()))
  }

  rng.shuffle(edit centers)
  centers
}

fn hang_ornaments(count: Size, edit rng: random.Rng) -> List<Ornament> {
  first_bearing = 200.0 + 100.0 * rng.float()
  var ornaments = List<Ornament>()
  for i, shape in rng.sample(Shape.all, count) {
    bearing = first_bearing + 360.0 * F64(i) / F64(count)

    // Most rolls are in the morning, when the shadows are higher up and further to the right.
    at_noon =
      Vector { x: -70.0, y: 50.0 } + Vector.toward(bearing, length: 190.0 + 70.0 * rng.float())
    ornaments.push(Ornament { shape, at_noon })
  }

  ornaments
}
