// The lists of symbols to singe and to spare, with their heat.
import ./game
import ./paint/glyph { path_of }
import ./rules/order { ordinal_of }
import ./rules/sheet { threshold }
import ./rules/symbol { Symbol }

pub view SymbolLists() {
  <section class="symbols" aria-label="Symbols to singe">
    <h2>
      if game.reading.sheet.order.is_empty() { "Singe these " } else { "Singe in order " }
      <small>"past {threshold}°"</small>
    </h2>
    <ul class="chosen">
      for symbol in game.reading.sheet.chosen() { <HeatRow symbol={symbol}/> }
    </ul>
  </section>
  <section class="symbols spared" aria-label="Symbols to spare">
    <h2>"Spare these"</h2>
    <ul class="others">
      for symbol in game.reading.sheet.others() { <HeatRow symbol={symbol}/> }
    </ul>
  </section>
}

view HeatRow(symbol: Symbol) {
  live heat = game.reading.sheet.heat(symbol)
  live is_singed = game.reading.sheet.singed.has(symbol)
  live is_due = game.reading.due() == symbol

  <li class.singed={@is_singed} class.due={@is_due}>
    <Glyph symbol={symbol}/>
    <span class="name">
      if ordinal_of(game.reading.sheet.order, symbol) is some(ordinal) {
        <span class="tag">
          if @is_due { "{ordinal}, due" } else { {ordinal} }
        </span>" "
      }
      "{symbol.title} "
    </span>
    <span class="degrees">
      if @is_singed { "singed" } else { "{@heat}°" }
    </span>
    <span class="gauge"><span style.width="{min(100 * @heat / threshold, 100)}%"></span></span>
  </li>
}

pub view Glyph(symbol: Symbol) {
  <svg class="sign" viewBox="0 0 48 48" aria-hidden="true"><path d={path_of(symbol)}/></svg>
}

pub fn titles_of(symbols: [Symbol]) -> Text {
  var titles = symbols.map(symbol => "the {symbol.title}")
  last = titles.pop() else return "nothing"
  if titles.is_empty() { last } else { "{titles.join(", ")} and {last}" }
}

expect titles_of([:key, :cup, :eye]) == "the Key, the Cup and the Eye"
