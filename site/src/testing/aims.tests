// Aims that several tests use, for what they're known to burn.
import random
import ../rules/ball { Aim }

// On the first sheet, these two rolls singe the Letter and then the Heart.
pub const at_the_letter = Aim { place: 331, turn: 32, push: 20 }
pub const at_the_heart = Aim { place: 289, turn: -16, push: 83 }

// The focus of this roll keeps to a level line just below the middle.
pub const straight_across = Aim { place: 270, turn: 0, push: 1 }

// On the Postmistress's second visit, these earn three seals.
pub const in_order = [
  at_the_letter,
  Aim { place: 55, turn: -38, push: 41 },
  Aim { place: 300, turn: 76, push: 83 },
  Aim { place: 87, turn: -12, push: 44 },
]

// These singe the Letter, and then the Heart and the Ship in one roll.
pub const out_of_turn = [in_order[0], in_order[1], Aim { place: 311, turn: 29, push: 16 }]

// These keep her order, but singe the Crown too.
pub const with_the_crown = [
  in_order[0],
  Aim { place: 322, turn: -72, push: 49 },
  out_of_turn[2],
  in_order[3],
]

pub fn any_aim(edit rng: random.Rng) -> Aim {
  Aim { place: rng.below(360), turn: rng.below(171) - 85, push: rng.below(100) + 1 }
}
