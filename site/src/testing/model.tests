// Readings that are worked out without the page.
import ../rules/ball { Aim }
import ../rules/reading { Reading }
import ../rules/symbol { Symbol }
import ../rules/vector { Vector }
import ../rules/visits { first_visits }

// The first visit's reading after these rolls, worked out without the page.
pub fn reading_after(aims: [Aim]) -> Reading {
  var reading = first_visits[0].deal.lay_out()
  for aim in aims {
    reading.roll(aim)
    while reading.is_rolling() { reading.tick() }
  }

  reading
}

pub fn ring_of(symbol: Symbol) -> Vector {
  reading_after([]).sheet.rings.get(symbol)?.center else panic("that isn't on the first sheet")
}
