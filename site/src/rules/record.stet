// The seals that have been won, and the visits that they open.
import json { Json }
import ./visit { Visit, SealCount }
import ./visits { visits }

// The most seals that each visit has earned, by its title. A first visit's is its caller's name.
pub data Record { best_seals: Map<Text, SealCount> = Map() }
pub Record is Json

pub fn Record.best(self, visit: Visit) -> SealCount { @best_seals.get(visit.title()) else 0 }

pub fn Record.award(edit self, visit: Visit, seals: SealCount) {
  claim @best(visit) == max((old self).best(visit), seals)
  claim every other: Visit {
    if other.title() != visit.title() { @best(other) == (old self).best(other) }
  }

  @best_seals[visit.title()] = max(@best(visit), seals)
}

// So an award to one visit leaves every other's seals alone.
pub proof fn no_two_visits_share_a_title() {
  claim every i, one in visits {
    one.title() != "Yourself"
      and every j, other in visits { i == j or one.title() != other.title() }
  }
}

pub fn Record.is_open(self, visit: Visit) -> Bool {
  not visit.is_second or @best(Visit { ..visit, is_second: false }) > 0
}

// Where a new tab starts.
pub fn Record.first_without_a_seal(self) -> Visit {
  visits.first_where(visit => @is_open(visit) and @best(visit) == 0) else visits[0]
}

// This is none after the last open visit, and after a sheet of your own.
pub fn Record.next_after(self, current: Visit) -> Visit? {
  claim if result is some(next) { @is_open(next) }

  visits[(try visits.find(current)) + 1..].first_where(visit => @is_open(visit))
}
