import ./card { FortuneCard }
import ./controls { Controls }
import ./game
import ./keys
import ./stage { Stage }
import ./symbols { SymbolLists }

view Page() {
  <main class="parlor dark" on.keydown={keys.press(event)}>
    <h1><small>"The Rolling"</small>" Burning Glass"</h1>
    <section class="caller" aria-label="The caller">
      <h2>{game.caller.name}</h2>
      <p>"“{game.caller.request}”"</p>
    </section>
    <Stage/>
    <Controls/>
    <FortuneCard/>
    <SymbolLists/>
  </main>
}
