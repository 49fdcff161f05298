// The state of play.
import ./rules/caller { callers }

pub var reading = callers[0].deal.lay_out()
