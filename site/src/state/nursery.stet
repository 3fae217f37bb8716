// The trees that the visitor is picking for a challenge of her own. They aren't saved until it's
// set.
import widgets/toasts
import ../rules/map { is_on_map }
import ../rules/planting { Planting }
import ../rules/sight { Spot, gate }
import ../rules/verdict { judge }

pub var draft: Planting? = none

// The spot that the keyboard would pick.
pub var cursor = gate

pub live is_open = @draft is not none
pub live judged = @draft.map(planted => judge(planted))
pub live culprits: List<Spot> = if @judged is some(:impossible(_, trees)) { trees } else { [] }

pub fn open(standing: Spot) {
  empty = Planting(standing)
  @cursor = empty.start
  @draft = empty
}

pub fn close() { @draft = none }

pub fn move_cursor(east: Int, north: Int) {
  next = @cursor.moved(east, north) else return
  if is_on_map(@draft?.start else return, next) { @cursor = next }
}

pub fn pick(spot: Spot) {
  @cursor = spot
  if edit @draft is some(planted) and planted.toggle(spot) is some(refusal) {
    toasts.show(refusal.in_words())
  }
}
