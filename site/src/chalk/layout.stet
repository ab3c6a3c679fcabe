// The measures of the slate's drawing that more than one part of it depends on. They're in the
// drawing's own units, in which y grows downward.
import ../rules/stave { top_pitch, y_of }

pub const drawing_top = -44
pub const drawing_width = 1110
pub const drawing_height = 736

// At the party, the letter of each singer's note stands this far above the middle of their head.
pub const note_letter_lift = 56
pub const note_letter_height = 22

// The top of the letter of a singer at the ceiling. Other lettering has to stay above this.
pub const highest_note_letter = y_of(top_pitch) - note_letter_lift - note_letter_height
