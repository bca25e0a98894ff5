// The trench that's open, and all that follows from it.
import ../examples
import ../rules/study { Study }

pub var record = examples.mill_lane()
pub live study = Study(@record)
