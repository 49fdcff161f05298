// The card on which the fortune appears, a sentence at a time.
import browser
import icons { Icon }
import ./game
import ./paint/keepsake { draw_keepsake }
import ./rules/fortune
import ./symbols { Glyph }

pub view FortuneCard() {
  live lines = fortune.tell(game.reading.sheet)

  <section class="fortune" aria-label="The fortune">
    <h2>"The fortune"</h2>
    <div aria-live="polite">
      <ol>
        for line in @lines {
          <li class.stray={not game.reading.sheet.is_chosen(line.symbol)}>
            <Glyph symbol={line.symbol}/>
            <span>"{line.lead} "<b>{line.vision}</b>"."</span>
          </li>
        }
      </ol>
      if game.is_over {
        <p class="advice">{fortune.advice(game.reading.sheet)}</p>
      } else if @lines.is_empty() {
        <p class="unwritten">
          "Each symbol that you singe adds a line here, whether you meant it or not."
        </p>
      }
    </div>
    if game.is_over {
      <button class="ghost" on.click={await save_picture()}>
        <Icon name={icons.download}/>"Save as a picture"
      </button>
    }
  </section>
}

fn save_picture() {
  picture = draw_keepsake(game.reading, game.visit)
  image = await picture.blob("image/png") else panic("the browser couldn't make the picture")
  Files.download(File([image], "fortune.png", type: "image/png"))
}
