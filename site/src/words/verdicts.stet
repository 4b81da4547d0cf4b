// How the page words a verdict and a margin.
import ../airport/stops { Queues }
import ../rules/guide { Verdict }
import ../rules/hurrying { Suggestion }
import ../rules/trip { Pace }

pub table title(verdict: Verdict) -> Str {
  :comfortable => "Comfortable"
  :tight       => "Tight"
  :unlikely    => "Unlikely"
  :missed      => "Missed"
}

pub table headline(verdict: Verdict) -> Str {
  :comfortable => "Yes, it's comfortable."
  :tight       => "Probably, but it's tight."
  :unlikely    => "It's unlikely, but not over."
  :missed      => "No. You'll need to rebook."
}

pub table meaning(verdict: Verdict) -> Str {
  :comfortable => "You make it even if every queue is at its longest listed time."
  :tight       => "You make it with the usual queues, but not with the longest."
  :unlikely    => "You make it only if the queues are shorter than usual."
  :missed      => "At your pace no route is in time, even with the shortest queues."
}

table manner(pace: Pace) -> Str {
  :brisk  => "briskly"
  :steady => "steadily"
  :slow   => "slowly"
}

pub fn if_faster(faster: Suggestion) -> Text {
  caveat = if faster.verdict == :unlikely { "possible, though " } else { "" }
  "But walking {manner(faster.pace)}, it's {caveat}{faster.verdict.name}."
}

pub fn until_briskly(time: Str) -> Text { "Walking briskly, you have until {time}." }

pub const no_way_headline = "There's no open way to your gate."
pub const no_way_meaning = "Every route that you could take uses something that's shut."

pub table queues(length: Queues) -> Str {
  :shortest => "Shortest queues"
  :usual    => "Usual queues"
  :longest  => "Longest queues"
}

pub fn spare_or_late(spare: Int) -> Str {
  if spare < 0 { "late" } else { "spare" }
}
