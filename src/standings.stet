// Whether an estimate counts, and the actions that change that.
import json { Json }
import unicode

pub type Standing = active | flagged | withdrawn | corrected
pub Standing is Json

pub table Action | leads_to: Standing {
  withdraw       | :withdrawn
  correct        | :corrected
  flag           | :flagged
  unflag         | :active
}

pub table can_follow(action: Action, standing: Standing) -> Bool {
  :withdraw or :correct | :active or :flagged => true
  :flag                 | :active             => true
  :unflag               | :flagged            => true
  _                     | _                   => false
}

// With the observer's one action, this limits a history to 21 entries.
pub const flags_per_estimate = 10

pub type Reason = Text where is_reason(it), "must be 1 to 200 bytes, with no control characters"

fn is_reason(text: Str) -> Bool {
  1 <= text.size <= 200 and text.chars.all(char => unicode.category(char) is not :control)
}

// One entry in an estimate's history.
pub data Event is Json { action: Action, by: Text, at: Moment, reason: Reason }
