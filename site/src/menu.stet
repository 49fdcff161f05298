// The buttons that are always there, and the dialogs that they open.
import icons { Icon }
import widgets/dialog { Dialog }
import ./game
import ./help { Help }
import ./outcome { Seal }
import ./rules/caller { callers }
import ./sound
import ./symbols { Glyph }
import ./wishes { WishForm }

pub type Popup = callers | wishes | help

var popup: Popup? = none

pub fn open(wanted: Popup) { @popup = wanted }
pub fn close() { @popup = none }

pub view Menu() {
  <nav class="menu" aria-label="Menu">
    <button class="ghost" on.click={game.start_over()}>
      <Icon name={icons.rotate_ccw}/>"Fresh sheet"
    </button>
    <button class="ghost" on.click={open(:callers)}><Icon name={icons.users}/>"Callers"</button>
    <button class="ghost" on.click={open(:wishes)}><Icon name={icons.sparkles}/>"Your own"</button>
    <button class="ghost" on.click={open(:help)}>
      <Icon name={icons.book_open}/>"How to play"
    </button>
    <button class="ghost" on.click={sound.toggle()}>
      <Icon name={if sound.is_on { icons.volume_2 } else { icons.volume_x }}/>
      if sound.is_on { "Sound on" } else { "Sound off" }
    </button>
  </nav>
  match @popup {
    some(:callers) => <Frame title="Who's at the door?"><CallerList/></Frame>
    some(:wishes) => <Frame title="Your own fortune"><WishForm on.done={close()}/></Frame>
    some(:help) => <Frame title="How to play"><Help/></Frame>
    none => {}
  }
}

view Frame(title: Str, children: view()) {
  <Dialog aria-label={title} on.close={close()}>
    <h2>
      {title}
      <button class="ghost icon" aria-label="Close" on.click={close()}>
        <Icon name={icons.x}/>
      </button>
    </h2>
    children()
  </Dialog>
}

view CallerList() {
  <ul class="caller-list">
    for visitor in callers key visitor.name {
      seals = game.best_seals(visitor)
      <li>
        <button
          class="plain"
          aria-label="{visitor.name}, {seals} of 3 seals"
          on.click={
            game.receive(visitor)
            close()
          }
        >
          <span>{visitor.name}</span>
          <span class="wishes">
            for symbol in visitor.deal.chosen { <Glyph symbol={symbol}/> }
          </span>
          <span class="seals">
            for number in 1..=3 { <Seal is_earned={number <= seals}/> }
          </span>
        </button>
      </li>
    }
  </ul>
}
