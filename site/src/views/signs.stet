// The signs that stand at the feet of trees. Pressing one turns the visitor to face it.
import ../motion/camera { Place }
import ../paint/frame { Frame }
import ../paint/trees
import ../rules/avenue { Avenue }
import ../rules/challenge { letters }
import ../rules/sight
import ../state/notebook
import ../state/quest
import ../state/visit

const sign_height = 22.0

type Kind = charted | uncharted | offsets | pink | hidden_pink

data Sign { key label: Text, text: Text, kind: Kind, way: Avenue, place: Place, lowered: F64 = 0.0 }

// One for the first tree of each open avenue: the one that she faces, and then the nearest.
fn avenue_signs(spread: F64) -> List<Sign> {
  var signs = List<Sign>()
  for opening in visit.eye.openings(spread) {
    way = opening.avenue
    name = way.fraction()
    is_charted = notebook.charted.has(name)
    signs.push(Sign {
      label: "Face {name.name()} {way.compass_point()}",
      text: if is_charted { name.name() } else { "?" },
      kind: if is_charted { :charted } else { :uncharted },
      way,
      place: visit.eye.place_of(way.east, way.north) else continue,
    })
  }

  signs.sorted_by(sign => (visit.faced != sign.way, sign.place.depth))
}

// One for each of the first few trees in the line that she's leaning to see.
fn line_signs(way: Avenue) -> List<Sign> {
  [1, 2, 3, 4].filter_map(nth => {
    text = way.fraction().tree(nth)
    place = try visit.eye.place_of(nth * way.east, nth * way.north)
    Sign { label: "Face the tree at {text}", text, kind: :offsets, way, place }
  })
}

// One for each of the challenge's trees that's ahead of her, with the visible ones first.
fn pink_signs() -> List<Sign> {
  var signs = List<Sign>()
  for i, tree in quest.pink_trees {
    (east, north) = (tree.east - visit.spot.east, tree.north - visit.spot.north)
    place = visit.eye.place_of(east, north) else continue
    letter = letters[i]
    is_visible = sight.is_visible(visit.spot, tree)
    signs.push(Sign {
      label: "Face tree {letter}",
      text: if is_visible { letter } else { "{letter} is behind" },
      kind: if is_visible { :pink } else { :hidden_pink },
      way: Avenue.toward(east, north),
      place,
    })
  }

  signs.sorted_by(sign => sign.kind == :hidden_pink)
}

fn wanted_signs(spread: F64) -> List<Sign> {
  if not visit.has_arrived { return [] }
  if visit.is_leaning and visit.faced is some(way) { return line_signs(way) }
  pink_signs() + avenue_signs(spread)
}

fn Sign.x(self, frame: Frame) -> F64 { frame.x(@place.side) }

fn Sign.y(self, frame: Frame) -> F64 {
  frame.y(trees.held_back(@place, visit.eye.zoom).depth) + @lowered
}

fn Sign.covers(self, other: Sign, frame: Frame) -> Bool {
  half_widths = 16.0 + 3.5 * F64(@text.size + other.text.size)
  (@x(frame) - other.x(frame)).abs() < half_widths
    and (@y(frame) - other.y(frame)).abs() < sign_height - 2.0
}

// Where two signs would overlap, the later one is left out. But a pink tree's is moved down.
fn spaced_out(signs: [Sign], frame: Frame) -> List<Sign> {
  var kept = List<Sign>()
  for wanted in signs.filter(sign => sign.place.side.abs() <= frame.spread()) {
    var sign = wanted
    while sign.kind is :pink | :hidden_pink and kept.any(other => other.covers(sign, frame)) {
      sign.lowered += sign_height
    }

    if not kept.any(other => other.covers(sign, frame)) { kept.push(sign) }
  }

  kept.sorted_by(sign => sign.place.side)
}

pub view Signs(frame: Frame) {
  for sign in spaced_out(wanted_signs(frame.spread()), frame) {
    <button
      class="plain sign sign-{sign.kind.name}"
      aria-label={sign.label}
      aria-current={sign.kind == :charted and visit.faced == sign.way}
      style.left="{sign.x(frame)}px"
      style.top="{sign.y(frame)}px"
      on.click={visit.look(gaze => gaze.face(sign.way))}
    >
      {sign.text}
    </button>
  }
}
