// Keeps the seals that have been won, which all of the browser's tabs share.
import storage
import ./rules/record { Record }
import ./rules/visit { SealCount, Visit }

live slot = storage.slot("burning-glass.record", Record {})

pub live record = @slot.value

pub fn award(visit: Visit, seals: SealCount) { @slot.change(it => it.award(visit, seals)) }
