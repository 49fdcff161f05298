// The form on which players choose the symbols for a fortune of their own.
import ./rules/fortune { vision_of }
import ./rules/order { ordinal_of }
import ./rules/symbol { Symbol }
import ./rules/visit { Visit, most_wishes, yourself }
import ./symbols { Glyph }

pub view WishForm(on.deal: Visit) {
  var wishes = List<Symbol>()
  var is_ordered = false

  fn toggle(symbol: Symbol) {
    if @wishes.has(symbol) {
      @wishes.retain(other => other != symbol)
    } else {
      @wishes.push(symbol)
    }
  }

  fn deal() {
    on.deal(yourself(@wishes, Random.below(1_000_000), @is_ordered))
  }

  <form class="wish-form" on.submit={deal()}>
    <p>"Choose up to {most_wishes} symbols. They'll be dealt onto a new sheet, among others."</p>
    <label><input type="checkbox" checked={edit @is_ordered}/>"In this order"</label>
    <div class="choices">
      for symbol in Symbol.all {
        is_wished = @wishes.has(symbol)
        <button
          type="button"
          class="plain"
          aria-label={symbol.title}
          aria-pressed={is_wished}
          disabled={not is_wished and @wishes.size == most_wishes}
          on.click={toggle(symbol)}
        >
          <Glyph symbol={symbol}/>
          <span>{symbol.title}<small>{vision_of(symbol)}</small></span>
          if @is_ordered and ordinal_of(@wishes, symbol) is some(ordinal) {
            <span class="tag">{ordinal}</span>
          }
        </button>
      }
    </div>
    <p role="status">
      if @is_ordered { {@wishes.map(symbol => symbol.title).join(", then ")} }
    </p>
    <button class="primary" disabled={@wishes.is_empty()}>"Deal the sheet"</button>
  </form>
}
