// A challenge as the visitor is playing it. The numbered one and her own both take this shape.
import ../rules/challenge { Challenge }
import ../rules/progress { Outcome }
import ../rules/sieve { HintCount }
import ../rules/sight { Spot }

pub table Kind | once_solved: Str | once_shown: Str {
  numbered     | "solved"         | "You were shown a spot for this one. The next is yours to find."
  own          | "is solved"      | "You were shown a spot for this one."
}

pub data Round {
  kind: Kind,
  title: Text,
  set: Challenge,
  outcome: Outcome,
  hint_count: HintCount,
  // Each challenge saves her spot apart, so the other stays where she left it.
  saved_spot: Spot,
}
