// Finds room for the tags that show the order. On a phone the lettering is large, and a tag on top
// of its ring could cover the name under a neighbor.
import ../rules/sheet { Sheet, ring_radius }
import ../rules/vector { Vector }
import ./tabletop { name_offset }

pub data Patch { center: Vector, width: F64, height: F64 }

// About how much room some lettering takes, in any font.
fn patch_for(text: Str, center: Vector, text_size: Int) -> Patch {
  Patch { center, width: 0.55 * F64(text_size * text.size), height: F64(text_size) }
}

fn Patch.area_shared(self, other: Patch) -> F64 {
  apart = other.center - @center
  max((@width + other.width) / 2.0 - apart.x.abs(), 0.0)
    * max((@height + other.height) / 2.0 - apart.y.abs(), 0.0)
}

// The names, and the middles of the rings.
pub fn printed_patches(sheet: Sheet, text_size: Int) -> List<Patch> {
  var patches = List<Patch>()
  for symbol, ring in sheet.rings {
    patches.push(patch_for(symbol.title, ring.center + name_offset(text_size), text_size))
    patches.push(Patch { center: ring.center, width: 1.5 * ring_radius, height: 1.5 * ring_radius })
  }

  patches
}

// A tag goes on top of its ring if there's room, and otherwise wherever beside it covers least.
pub fn place_tag(text: Str, ring_center: Vector, text_size: Int, taken: [Patch]) -> Patch {
  tag = patch_for(text, ring_center, text_size)
  above = Vector { y: -ring_radius - 3.0 - tag.height / 2.0 }
  beside = Vector { x: ring_radius + 6.0 + tag.width / 2.0 }
  (across, down) = (Vector { x: tag.width / 2.0 }, Vector { y: tag.height * 0.75 })
  steps = [
    above,
    -beside,
    beside,
    above - across,
    above + across,
    -beside - down,
    beside - down,
    -beside + down,
    beside + down,
  ]
  places = steps.map(step => Patch { ..tag, center: ring_center + step })
  places.min_by(place => taken.sum(other => place.area_shared(other)).to_int_clamped()) else tag
}
