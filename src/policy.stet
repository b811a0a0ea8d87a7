// What an instructor chooses for an assignment's cases. It's fixed before any work is handed in.
import json { Json }
import ./evidence { MatchSize }

pub type Days = Int where 1 <= it <= 365

// It's odd, so that a vote can't be tied.
pub type PanelSize = Int where 1 <= it <= 7 and it % 2 == 1, "must be 1, 3, 5 or 7"

pub data Policy {
  shortest_match: MatchSize = 8,
  reply_days: Days = 14,
  appeal_days: Days = 14,
  panel_size: PanelSize = 3,
}

pub Policy is Json
