// "One more tree": when it's offered, and which tree it last added.
import widgets/toasts
import ../rules/challenge { letters }
import ../rules/harder { Harder }
import ./quest
import ./visit

pub live is_offered =
  visit.has_arrived and harder.is_offered(quest.current, quest.outcome, visit.spot)

// This isn't saved, so after a reload the new tree is like the rest.
var last_made: Harder? = none

// The new tree's letter is news until she takes a hint, or the challenge is over.
pub live new_letter: Text? = if @last_made is some(made)
    and made.set == quest.current
    and quest.outcome == :open
    and quest.hints.is_empty() {
  made.set.trees.find(made.added).map(at => Text(letters[at]))
} else {
  none
}

// Makes the harder challenge, but doesn't set it. If no tree will do, she's told so.
pub fn make() -> Harder? {
  made = harder.add_tree(quest.current, visit.spot) else {
    toasts.show("No tree will do: none that's hidden from here leaves an answer within reach.")
    return none
  }

  @last_made = made
  made
}

pub fn forget() { @last_made = none }
