// Keeps a tab's sheets in the browser, through a reload and through Back and Forward.
import browser
import json
import storage
import ./rules/pile { Pile }

// This ends in "sitting" because the slot held a lone Sitting before there was a Pile. Under any
// other key, the sheets that are already saved wouldn't be found.
const slot_key = "burning-glass.sitting"

// A kept page may be from an earlier release, so this has to stay the name that those listen on.
const channel_name = "burning-glass.sitting"

// Each tab keeps its own sheets. They're in one slot, so that neither is saved without the other.
live slot = storage.slot<Pile?>(slot_key, none, area: :session)

pub fn load() -> Pile? { usable(@slot.value) }

pub fn save(take pile: Pile) {
  @slot.set(pile)
  if not @slot.has_failed { drop_kept_pages() }
}

fn usable(saved: Pile?) -> Pile? {
  if saved is some(pile) and pile.has_known_visits() { pile } else { none }
}

// In Chromium, a page that's kept for Back may never see another's saves, even once it's reloaded.
// But it's dropped, and loaded afresh, if a message reaches a channel that it has left open.
fn drop_kept_pages() {
  channel = BroadcastChannel(channel_name)
  channel.post_message("saved")
  channel.close()
}

// This is how `drop_kept_pages` reaches this page.
var open_while_away: BroadcastChannel? = none

// If this isn't what's saved when Back or Forward returns here, another page has played since.
var saved_on_leaving: Text? = none

pub fn leave_page() {
  @saved_on_leaving = Storage.get(:session, slot_key)

  // A page that has the only copy of its sheet mustn't be dropped.
  if @slot.has_failed { return }

  // A browser that blocks site data may refuse a channel too, and then has no saves to miss.
  @open_while_away = BroadcastChannel(channel_name) catch _ { return }
}

// Returns the sheets that another of the tab's pages has saved meanwhile, if any.
pub fn return_to_page() -> Pile? {
  if @open_while_away.take() is some(channel) { channel.close() }

  // This doesn't ask the slot, which takes no other page's value once a save of its own has failed.
  saved = try Storage.get(:session, slot_key)
  if saved == @saved_on_leaving { none } else { usable(try json.try_decode<Pile?>(saved)) }
}
