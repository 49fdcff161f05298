// Puts sheets and seals into a tab's storage, as if they had been played for.
import json
import test_tabs { BrowserTab }
import ../rules/ball { Aim }
import ../rules/sitting { Roll, Sitting }
import ../rules/visit { Visit }

// These aren't taken from the game, so that the tests notice if it looks under other keys.
pub const sheets_key = "burning-glass.sitting"
pub const seals_key = "burning-glass.record"

pub fn stored_sheets(tab: BrowserTab) -> Text? { tab.stored(:session, sheets_key) }

pub fn reload_with(tab: BrowserTab, saved: Str?) {
  tab.store(:session, sheets_key, saved)
  tab.reload()
}

// This is quicker than making the rolls.
pub fn load_sheet(tab: BrowserTab, visit: Visit, aims: [Aim]) {
  reload_with(tab, json.encode(Sitting(visit, aims.map(Roll.new))))
}

// Gives each of these callers' first visits two seals, saved as the release before second visits
// did.
pub fn give_seals(tab: BrowserTab, visits: [Visit]) {
  entries = visits.map(visit => "\"{visit.caller}\":2").join(",")
  tab.store(:local, seals_key, `{"best_seals":{` + entries + `}}`)
}
