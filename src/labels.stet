// What a whole label says, by the usual words in wording.stet and the wordings in carry.stet.

import ./carry
import ./wording { Wording }

// Takes a label that may have a name in it, as "Upper Dam total" has.
pub fn of_line(label: [u8]) -> Wording {
  usual = wording.of_line(label)
  if usual is not :carried and carry.is_whole_line(label) { :carried } else { usual }
}

// Takes one that could be an entry's description, so a name makes it ordinary.
pub fn of_description(label: [u8]) -> Wording {
  usual = wording.of_description(label)
  if usual is not :carried and carry.is_whole_description(label) { :carried } else { usual }
}
