// The title, and the offer to bring back a sheet, which takes its place.
import icons { Icon }
import ./game

pub view Masthead() {
  <header class="masthead" aria-live="polite">
    <h1><small>"The Rolling"</small>" Burning Glass"</h1>
    if game.can_bring_back {
      <button class="offer" on.click={game.bring_back()}>
        <Icon name={icons.undo_2}/>"Bring back the last sheet"
      </button>
    }
  </header>
}
