// Puts the singed symbols into words. Each symbol leads on to the next, so the same symbols in
// another order tell another story.
import ./sheet { Sheet }
import ./symbol { Symbol }

// One sentence of a fortune, such as "The letter tells of" "a voyage over deep water".
pub data Line { key symbol: Symbol, lead: Text, vision: Text }

pub fn Line.sentence(self) -> Text { "{@lead} {@vision}." }

pub fn tell(sheet: Sheet) -> List<Line> {
  // The fortune has exactly the singed symbols, in the order that they were singed.
  claim result.size == sheet.singed.size
  claim every i, line in result {
    line.symbol == sheet.singed[i] and line.vision == vision_of(sheet.singed[i])
  }

  // Each line leads on from the symbol that was singed just before its own.
  claim every i, line in result {
    line.lead == if i == 0 { "I see" } else { lead_from(sheet.singed[i - 1]) }
  }

  // Nobody is told of a symbol that was only warmed.
  claim every line in result { sheet.heat(line.symbol) > 451 }

  var lines = List<Line>()
  for i, symbol in sheet.singed {
    lead = if i == 0 { "I see" } else { lead_from(sheet.singed[i - 1]) }
    lines.push(Line { symbol, lead, vision: vision_of(symbol) })
  }

  lines
}

// The parting words, which come from the symbol that was singed last.
pub fn advice(sheet: Sheet) -> Str {
  claim result
    == if sheet.singed.is_empty() {
      "The paper keeps its secrets today."
    } else {
      advice_of(sheet.singed[sheet.singed.size - 1])
    }

  advice_of(sheet.singed.last() else return "The paper keeps its secrets today.")
}

// A symbol that was spared, or only warmed, puts none of its words into the fortune.
pub proof fn spared_symbol_has_no_say(sheet: Sheet, spared: Symbol) {
  require sheet.heat(spared) <= 451
  claim every line in tell(sheet) {
    line.lead != lead_from(spared) and line.vision != vision_of(spared)
  }

  claim advice(sheet) != advice_of(spared)
}

pub table vision_of(symbol: Symbol) -> Str {
  :heart     => "a love that asks for nothing"
  :key       => "a key to a door long shut"
  :ship      => "a voyage over deep water"
  :coin      => "more money than is good for you"
  :letter    => "a letter in a hand you know"
  :house     => "a house with every lamp lit"
  :crown     => "an honor long overdue"
  :cup       => "a feast among old friends"
  :acorn     => "a small and stubborn beginning"
  :eye       => "a truth that hid in plain sight"
  :serpent   => "a friend with two tongues"
  :dagger    => "a quarrel over nothing"
  :storm     => "a storm out of a clear sky"
  :hourglass => "a very long wait"
}

table lead_from(symbol: Symbol) -> Str {
  :heart     => "That love walks with you toward"
  :key       => "Behind that door lies"
  :ship      => "The voyage carries you to"
  :coin      => "The money buys you"
  :letter    => "The letter tells of"
  :house     => "Under that roof you find"
  :crown     => "With the honor comes"
  :cup       => "The last toast turns to talk of"
  :acorn     => "From that seed grows"
  :eye       => "That truth opens your eyes to"
  :serpent   => "The false friend tricks you into"
  :dagger    => "The quarrel ends in"
  :storm     => "The storm leaves behind it"
  :hourglass => "Your patience earns you"
}

table advice_of(symbol: Symbol) -> Str {
  :heart     => "Say it first."
  :key       => "Don't bother to knock."
  :ship      => "Pack light."
  :coin      => "Mend your pockets."
  :letter    => "Answer by return of post."
  :house     => "Wipe your feet, and stay."
  :crown     => "Try to look surprised."
  :cup       => "Come hungry."
  :acorn     => "Water it, and tell no one."
  :eye       => "Look twice."
  :serpent   => "Count the spoons."
  :dagger    => "Let them have the last word."
  :storm     => "Bring in the washing."
  :hourglass => "Take a book."
}
