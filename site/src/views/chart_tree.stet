// One sheet of the chart, drawn as an almond tree. An avenue is a bud until it's found.
import math { tau }
import ../motion/camera
import ../rules/avenue { Fraction }
import ../rules/branch { Branch }
import ../rules/chart { Fork, sheet_height }
import ../state/notebook
import ../state/visit

const width = 400.0
const height = 330.0
const ground = 305.0
const crown_middle = 202.0
const crown_radii = [0.0, 52.0, 92.0, 128.0, 164.0]
const crown_angle = 4.0  // Radians from the leftmost tip to the rightmost.

data Point { x: F64, y: F64 }

fn point_at(level: Int, position: Int, radius: F64) -> Point {
  angle = ((F64(position) + 0.5) / F64(1 << level) - 0.5) * crown_angle
  Point { x: width / 2.0 + radius * angle.sin(), y: crown_middle - radius * angle.cos() }
}

fn point_of(fork: Fork) -> Point { point_at(fork.level, fork.position, crown_radii[fork.level]) }

// The curve to a fork from the one below it.
fn bough(fork: Fork) -> Text {
  to = point_of(fork)
  if fork.level == 0 {
    return "M {to.x} {ground} Q {to.x + 7.0} {ground - 50.0} {to.x} {to.y}"
  }

  inner = crown_radii[fork.level - 1]
  from = point_at(fork.level - 1, fork.position / 2, inner)
  bend = point_at(fork.level, fork.position, inner + 14.0)
  "M {from.x} {from.y} Q {bend.x} {bend.y} {to.x} {to.y}"
}

pub view ChartTree(base: Branch, on.climb: Branch) {
  live forks = chart.forks(base, notebook.charted)

  <div class="tree">
    <svg viewBox="0 0 {width} {height}" aria-hidden="true">
      <ellipse class="ground" cx={width / 2.0} cy={ground + 4.0} rx="150" ry="15"/>
      for i, fork in @forks.reversed() key i {
        <path
          class.grown={fork.is_found or fork.found_above > 0}
          d={bough(fork)}
          stroke-width={13.0 * 0.62.powi(fork.level)}
        />
      }
    </svg>
    <Flower name={base.left} at={Point { x: 95.0, y: ground - 6.0 }}/>
    <Flower name={base.right} at={Point { x: width - 95.0, y: ground - 6.0 }}/>
    for i, fork in @forks key i {
      <Flower name={fork.branch.fork()} at={point_of(fork)}/>
      if fork.level == sheet_height and fork.found_above > 0 {
        at = point_at(fork.level, fork.position, crown_radii[sheet_height] + 27.0)
        <button
          class="plain more"
          style.left="{100.0 * at.x / width}%"
          style.top="{100.0 * at.y / height}%"
          aria-label="Climb above {fork.branch.fork().name()}"
          on.click={on.climb(fork.branch)}
        >
          "+{fork.found_above}"
        </button>
      }
    }
  </div>
}

view Flower(name: Fraction, at: Point) {
  live is_found = notebook.charted.has(name)

  <button
    class="plain flower"
    class.found={@is_found}
    style.left="{100.0 * at.x / width}%"
    style.top="{100.0 * at.y / height}%"
    aria-label="{if @is_found { "Revisit" } else { "Find" }} {name.name()}"
    aria-current={visit.faced?.fraction() == name}
    data-tip={name.in_words()}
    disabled={not camera.can_open(name)}
    on.click={visit.look(gaze => gaze.face(name.avenue_near(gaze.aimed_heading)))}
  >
    if @is_found {
      <svg viewBox="-20 -20 40 40" aria-hidden="true">
        for petal in 0..5 {
          angle = F64(petal) * tau / 5.0
          <circle class="petal" cx={10.5 * angle.sin()} cy={-10.5 * angle.cos()} r="8.6"/>
        }
        <circle r="13"/>
      </svg>
      <span class="fraction"><span>"{name.across}"</span><span>"{name.along}"</span></span>
    } else {
      <span class="bud"></span>
    }
  </button>
}
