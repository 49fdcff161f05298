import json
import ./visits { first_visits }

// Some rolls have settled before the last of these.
type Wait = Int where 0 <= it <= 1320

test "a replay is the very reading that was played, whenever its balls were caught" (
  plays: [(Aim, Wait); 3],
) {
  var reading = first_visits[6].deal.lay_out(), rolls = List<Roll>()
  for (aim, wait) in plays {
    reading.roll(aim)
    for _ in 0..wait { reading.tick() }
    caught_after: Size? = if reading.is_rolling() { wait } else { none }
    rolls.push(Roll { ..Roll(aim), caught_after })
    reading.catch_ball()
  }

  expect replay(first_visits[6], rolls) == reading
}

test "a roll that's left alone is saved as it was before there were catches" {
  roll = Roll(Aim { place: 9, turn: 0, push: 50 })
  for (each_roll, saved) in [
    (roll, `{"place":9,"turn":0,"push":50}`),
    (Roll { ..roll, caught_after: 0 }, `{"place":9,"turn":0,"push":50,"caught_after":0}`),
  ] {
    expect json.encode(each_roll) == saved and json.decode<Roll>(saved) == each_roll
  }
}
