// The buttons that are always there, and the dialogs that they open.
import icons { Icon }
import widgets/dialog { Dialog }
import ./controls
import ./game
import ./help { Help }
import ./outcome { Seal }
import ./rules/visit { Visit }
import ./rules/visits { first_visits, second_visits }
import ./saved_seals
import ./sound
import ./symbols { Glyph }
import ./wishes { WishForm }

pub type Popup = callers | wishes | help

var popup: Popup? = none

pub fn open(wanted: Popup) { @popup = wanted }
pub fn close() { @popup = none }

// Lays a sheet for a visit that was chosen in a dialog.
fn choose(visit: Visit) {
  game.receive(visit)
  close()
  controls.hold_up_roll_button()
}

pub view Menu() {
  <nav class="menu" aria-label="Menu">
    <button class="ghost" on.click={game.start_over()}>
      <Icon name={icons.rotate_ccw}/>"Fresh sheet"
    </button>
    <button class="ghost" on.click={open(:callers)}><Icon name={icons.users}/>"Callers"</button>
    <button class="ghost" on.click={open(:wishes)}><Icon name={icons.sparkles}/>"Your own"</button>
    <button class="ghost" on.click={open(:help)}>
      <Icon name={icons.book_open}/>"How to play"
    </button>
    <button class="ghost" on.click={sound.toggle()}>
      <Icon name={if sound.is_on { icons.volume_2 } else { icons.volume_x }}/>
      if sound.is_on { "Sound on" } else { "Sound off" }
    </button>
  </nav>
  match @popup {
    some(:callers) => <Frame title="Who's at the door?"><CallerList/></Frame>
    some(:wishes) => <Frame title="Your own fortune">
      <WishForm on.deal={choose(value)}/>
    </Frame>
    some(:help) => <Frame title="How to play"><Help/></Frame>
    none => {}
  }
}

view Frame(title: Str, children: view()) {
  <Dialog aria-label={title} on.close={close()}>
    <h2>
      {title}
      <button class="ghost icon" aria-label="Close" on.click={close()}>
        <Icon name={icons.x}/>
      </button>
    </h2>
    children()
  </Dialog>
}

view CallerList() {
  <ul class="caller-list">
    for i, first in first_visits key first.caller {
      <li>
        <h3>{first.caller}</h3>
        <VisitButton visit={first}/>
        <VisitButton visit={second_visits[i]}/>
      </li>
    }
  </ul>
}

view VisitButton(visit: Visit) {
  live seals = saved_seals.record.best(visit)
  live is_open = saved_seals.record.is_open(visit)
  how_to_open = "Opens with a seal from the first visit"

  <button
    class="plain"
    aria-label={
      if @is_open {
        "{visit.title()}, {@seals} of 3 seals"
      } else {
        "{visit.title()}. {how_to_open}"
      }
    }
    disabled={not @is_open}
    on.click={choose(visit)}
  >
    <span>
      if visit.is_second { "Second visit" } else { "First visit" }
    </span>
    if @is_open {
      <span class="seals">
        for number in 1..=3 { <Seal is_earned={number <= @seals}/> }
      </span>
      <span class="wishes">
        for symbol in visit.deal.chosen { <Glyph symbol={symbol}/> }
      </span>
    } else {
      <Icon name={icons.lock}/>
      <small>{how_to_open}</small>
    }
  </button>
}
