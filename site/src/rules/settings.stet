// What the manager has chosen. A change applies from the next minute on.
import json { Json }
import ./sign { Method }
import ./station { Merge, Minimum }

// The minutes that are added to the sign's estimate, to be on the safe side.
pub type SafetyMargin = Int where 0 <= it <= 20

pub data Settings {
  minimum: Minimum = 8,
  merge: Merge = :returns_first,
  has_single_line: Bool = true,
  is_issuing: Bool = true,
  method: Method = :forecast,
  safety_margin: SafetyMargin = 0,
}

// Saved days have the names that these two had at first.
pub Settings is Json {
  minimum as "share"
  safety_margin as "padding"
}
