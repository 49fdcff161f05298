import ../rules/visit { Visit, yourself }
import ../rules/visits { second_visits }

// The most that any tag covers of a name, a ring or another tag, whichever symbol is due.
fn most_covered(visit: Visit, text_size: Int) -> F64 {
  sheet = visit.deal.lay_out().sheet
  var most = 0.0
  for due in sheet.order {
    var taken = printed_patches(sheet, text_size)
    for symbol in sheet.order {
      center = sheet.rings.get(symbol)?.center else panic("that isn't on the sheet")
      tag = place_tag(if symbol == due { "2nd, due" } else { "2nd" }, center, text_size, taken)
      for other in taken { most = max(most, tag.area_shared(other)) }
      taken.push(tag)
    }
  }

  most
}

test "no second visit's tag covers a name, a ring or another tag, at any size of lettering" {
  for visit in second_visits {
    for text_size in 16..=34 { expect most_covered(visit, text_size) == 0.0 }
  }
}

test "on a sheet of your own, a tag covers less than half a letter" (seed: u32) {
  visit = yourself([:hourglass, :serpent, :dagger, :letter, :storm], seed, true)
  expect most_covered(visit, 34) < 0.55 * 34.0 * 34.0 / 2.0
}

test "a tag finds room on a sheet where it's crowded on top and on both sides" {
  visit = yourself([:hourglass, :serpent, :dagger, :letter, :storm], 6046, true)
  expect most_covered(visit, 34) < 0.55 * 34.0 * 34.0 / 2.0
}
