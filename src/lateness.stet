// Tells which fixes have come late.
import ./fixes { Fix }
import ./positions { Position }

// If the clock goes back by more than a week, it's taken to have been wrong.
const max_delay = 168h

pub fn is_late(fix: Fix, last: Position) -> Bool { 0s < last.fix.time - fix.time <= max_delay }
