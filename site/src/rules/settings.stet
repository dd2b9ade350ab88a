// What the manager has chosen. A change applies from the next minute on.
import json { Json }
import ./sign { Method }
import ./station { Merge, Share }

// The minutes that are added to the sign's estimate, to be on the safe side.
pub type Padding = Int where 0 <= it <= 20

pub data Settings {
  share: Share = 8,
  merge: Merge = :returns_first,
  has_single_line: Bool = true,
  is_issuing: Bool = true,
  method: Method = :forecast,
  padding: Padding = 0,
}

pub Settings is Json
