// Wording that a panel and the list of past days both use.
import ../rules/station { Merge }

pub table merge_label(merge: Merge) -> Str {
  :returns_first => "Returns first"
  :take_turns    => "Take turns"
  :longest_wait  => "Longest wait"
}

pub fn minutes_text(minutes: Int?) -> Text { minutes.map(count => "{count} min") else "–" }
