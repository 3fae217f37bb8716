// The shower of petals for a challenge that's solved.

const petal_count = 60

// Multiples of an irrational number are scattered evenly, and never repeat.
fn scattered(index: Int, step: F64) -> F64 { (F64(index) * step.sqrt()).floor_mod(1.0) }

pub view Petals() {
  <div class="petals" aria-hidden="true">
    for petal in 0..petal_count {
      <i
        style.left="{120.0 * scattered(petal, 2.0) - 20.0}%"
        style.width="{8.0 + 10.0 * scattered(petal, 3.0)}px"
        style.animation-delay="{1.8 * scattered(petal, 5.0)}s"
        style.animation-duration="{2.4 + 1.6 * scattered(petal, 7.0)}s"
      ></i>
    }
  </div>
}
