// Puts sheets and seals into a tab's storage, as if they had been played for.
import json
import test_tabs { BrowserTab }
import ../rules/ball { Aim }
import ../rules/sitting { Roll, Sitting }
import ../rules/visit { Visit }

// This is quicker than making the rolls.
pub fn load_sheet(tab: BrowserTab, visit: Visit, aims: [Aim]) {
  tab.store(:session, "burning-glass.sitting", json.encode(Sitting(visit, aims.map(Roll.new))))
  tab.reload()
}

// Gives each of these callers' first visits two seals, saved as the release before second visits
// did.
pub fn give_seals(tab: BrowserTab, visits: [Visit]) {
  entries = visits.map(visit => "\"{visit.caller}\":2").join(",")
  tab.store(:local, "burning-glass.record", `{"best_seals":{` + entries + `}}`)
}
