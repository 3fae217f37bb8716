// What the visitor has found, which the browser keeps for her next visit.
import json { Json }
import storage
import ../rules/avenue { Fraction }
import ./visit

data Notebook { avenues: List<Fraction> = [] }
Notebook is Json

live saved = storage.slot("notebook", Notebook {})

pub live charted = Set.of(@saved.value.avenues)

// An avenue is charted when her view comes to rest on it, and not as it flashes past.
task chart_avenue {
  run while visit.sight_line.mode == :resting
  restart on visit.faced

  name = visit.faced?.fraction() else return
  if not @charted.has(name) { @saved.change(it => it.avenues.push(name)) }
}
