// Roll a crystal ball through the sunlight, and scorch a fortune into paper.
import browser
import ./card { FortuneCard }
import ./controls { Controls }
import ./game
import ./keys
import ./masthead { Masthead }
import ./menu { Menu }
import ./outcome { Outcome }
import ./saved_sheets
import ./stage { Stage }
import ./symbols { SymbolLists }

view Page() {
  <main class="parlor dark" on.keydown={keys.press(event)}>
    <div class="panel">
      <Masthead/>
      <section class="caller" aria-label="The caller">
        <h2>
          {game.visit.caller}" "
          <small>
            if game.visit.is_second { "second visit, " } "par {game.visit.par}"
          </small>
        </h2>
        <p>"“{game.visit.request}”"</p>
      </section>
      <SymbolLists/>
    </div>
    <Stage/>
    <div class="panel">
      if game.is_over { <Outcome/> } else { <Controls/> }
      <FortuneCard/>
      <Menu/>
    </div>
  </main>
}

// The browser may keep a page that's left, and bring it up just as it was for Back or Forward.
task follow_back_and_forward {
  window.on_pagehide(_ => saved_sheets.leave_page())
  window.on_pageshow(event => {
    if not event.persisted { return }
    menu.close()
    game.resume(saved_sheets.return_to_page())
  })
}
