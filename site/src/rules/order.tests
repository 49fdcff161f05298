const asked: List<Symbol> = [:letter, :ship, :heart]

test "the first slip is named, with the symbol that was due, whatever follows it" {
  expect first_slip(asked, [:letter, :heart, :ship]) == Slip { early: :heart, due: :ship }
  expect first_slip(asked, [:coin, :heart, :ship, :letter]) == Slip { early: :heart, due: :letter }
}

test "other symbols never break the order, and nothing breaks an empty one" {
  expect first_slip(asked, [:coin, :letter, :crown, :ship, :heart, :acorn]) is none
  expect first_slip(asked, []) is none and first_slip([], [:heart, :letter]) is none
}

test "a slip is the first place where the chosen symbols that were singed differ from the order" (
  picks: List<Symbol>,
  burns: List<Symbol>,
) {
  (order, singed) = (without_repeats(picks), without_repeats(burns))
  var expected: Slip? = none
  for rank, early in reverse singed.filter(symbol => order.has(symbol)) {
    if early != order[rank] { expected = Slip { early, due: order[rank] } }
  }

  expect first_slip(order, singed) == expected
  expect has_no_repeats(picks) == (picks == order)
}

fn without_repeats(symbols: [Symbol]) -> List<Symbol> {
  var kept = List<Symbol>()
  for symbol in symbols {
    if not kept.has(symbol) { kept.push(symbol) }
  }

  kept
}

test "each symbol of the order has an ordinal, and no other has one" {
  order: List<Symbol> = [:cup, :ship, :key, :eye, :heart]
  expect order.filter_map(symbol => ordinal_of(order, symbol))
    == ["1st", "2nd", "3rd", "4th", "5th"]
  expect ordinal_of(order, :coin) is none
}
