import ./sheet { Mark, Ring }
import ./vector { Vector }

fn place_of(symbol: Symbol) -> Vector { Vector { x: 100.0 * F64(Int(symbol)) } }

// A sheet of every symbol, on which each visit gives a symbol 240 degrees. Two visits singe it.
fn sheet_after(visits: [Symbol]) -> Sheet {
  var sheet =
    Sheet(Map.of(Symbol.all, each => (each, Ring { center: place_of(each), is_chosen: false })))
  for symbol in visits {
    for _ in 0..15 {
      sheet.scorch(Mark { at: place_of(symbol), heat: 16, hour: 9 })
    }
  }

  sheet
}

test "each symbol leads on to the next, and the last gives the advice" {
  sheet = sheet_after([:ship, :letter, :letter, :storm, :ship])
  expect tell(sheet).map(line => line.sentence())
    == ["I see a letter in a hand you know.", "The letter tells of a voyage over deep water."]
  expect advice(sheet) == "Pack light."
}

test "a sheet with nothing singed has no fortune" {
  sheet = sheet_after([:heart])
  expect tell(sheet).is_empty() and advice(sheet) == "The paper keeps its secrets today."
}

test "the fortune lists the symbols in the order of their second visits" (visits: List<Symbol>) {
  var expected = List<Symbol>()
  for i, symbol in visits {
    if visits[..i].count(earlier => earlier == symbol) == 1 { expected.push(symbol) }
  }

  expect tell(sheet_after(visits)).map(line => line.symbol) == expected
}

test "no two symbols have the same words" {
  words = Symbol.all.flat_map(symbol => [vision_of(symbol), lead_from(symbol), advice_of(symbol)])
  expect Set.of(words).size == words.size
}

// The claims take the tables on trust, so they wouldn't notice two rows that had changed places.
test "a symbol's vision, lead and advice are all about that symbol" {
  cues: List<(Symbol, Text, Text, Text)> = [
    (:heart, "love", "love", "Say it"),
    (:key, "key", "door", "knock"),
    (:ship, "voyage", "voyage", "Pack"),
    (:coin, "money", "money", "pockets"),
    (:letter, "letter", "letter", "post"),
    (:house, "house", "roof", "feet"),
    (:crown, "honor", "honor", "surprised"),
    (:cup, "feast", "toast", "hungry"),
    (:acorn, "beginning", "seed", "Water"),
    (:eye, "truth", "truth", "Look"),
    (:serpent, "two tongues", "false friend", "spoons"),
    (:dagger, "quarrel", "quarrel", "last word"),
    (:storm, "storm", "storm", "washing"),
    (:hourglass, "wait", "patience", "book"),
  ]
  expect cues.map(cue => cue.0) == Symbol.all
  for (symbol, in_vision, in_lead, in_advice) in cues {
    expect vision_of(symbol).contains(in_vision) and lead_from(symbol).contains(in_lead)
    expect advice_of(symbol).contains(in_advice)
  }
}
