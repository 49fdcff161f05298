// The form on which players choose the symbols for a fortune of their own.
import ./game
import ./rules/caller { most_wishes, yourself }
import ./rules/fortune { vision_of }
import ./rules/symbol { Symbol }
import ./symbols { Glyph }

pub view WishForm(on.done) {
  var wishes = List<Symbol>()

  fn toggle(symbol: Symbol) {
    if @wishes.has(symbol) {
      @wishes.retain(other => other != symbol)
    } else {
      @wishes.push(symbol)
    }
  }

  fn deal() {
    game.receive(yourself(@wishes, Random.below(1_000_000)))
    on.done()
  }

  <form class="wish-form" on.submit={deal()}>
    <p>"Choose up to {most_wishes} symbols. They'll be dealt onto a new sheet, among others."</p>
    <div class="choices">
      for symbol in Symbol.all {
        is_wished = @wishes.has(symbol)
        <button
          type="button"
          class="plain"
          aria-label={symbol.title}
          aria-pressed={is_wished}
          disabled={not is_wished and @wishes.size == most_wishes}
          on.click={toggle(symbol)}
        >
          <Glyph symbol={symbol}/>
          <span>{symbol.title}<small>{vision_of(symbol)}</small></span>
        </button>
      }
    </div>
    <button class="primary" disabled={@wishes.is_empty()}>"Deal the sheet"</button>
  </form>
}
