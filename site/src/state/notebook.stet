// What the visitor has found, which the browser keeps for her next visit.
import json { Json }
import storage
import ../motion/camera
import ../rules/avenue { Fraction }
import ./visit

data Notebook { avenues: List<Fraction> = [] }
Notebook is Json

live saved = storage.slot("notebook", Notebook {})

pub live charted = @saved.value.avenues.filter(camera.can_open)

fn chart(name: Fraction) {
  if @charted.has(name) { return }
  @saved.change(it => if not it.avenues.has(name) { it.avenues.push(name) })
}

task chart_where_she_stops {
  restart on visit.settled_on

  chart(visit.settled_on else return)
}

pub fn start_over() { @saved.set(Notebook {}) }
