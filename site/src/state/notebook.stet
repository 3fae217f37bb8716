// What the visitor has found, which the browser keeps for her next visit.
import json { Json }
import storage
import ../motion/camera
import ../rules/avenue { Fraction }
import ../rules/chart { once_each }
import ./visit

data Notebook { avenues: List<Fraction> = [] }
Notebook is Json { is_saved = true }

// If it can't be read whole, each avenue is read by itself, so she loses only the damaged ones.
fn read_notebook(text: Str) -> Notebook? {
  if json.try_decode<Notebook>(text) is some(whole) { return whole }
  document = json.parse(text) catch _ { return none }
  entries = try document.at("avenues").as_list()
  Notebook { avenues: entries.list().filter_map(entry => json.try_decode<Fraction>(entry.json())) }
}

live saved = storage.slot("notebook", Notebook {}, from_text: read_notebook)

pub live charted = once_each(@saved.value.avenues.filter(camera.can_open))

// Only the newest save says whether she has it, since a tab that was asleep may have an old chart.
fn record(name: Fraction) {
  @saved.change(it => if not it.avenues.has(name) { it.avenues.push(name) })
}

task chart_where_she_stops {
  restart on visit.settled_on

  record(visit.settled_on else return)
}

pub fn start_over() { @saved.set(Notebook {}) }
