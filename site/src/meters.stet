// The small drawings of how far someone has come.

// This goes beside the same figure in words, so it's hidden from screen readers.
pub view Bar(part: Int, whole: Int) {
  <span class="bar" aria-hidden="true">
    <span style.width="{width(part, whole)}%"></span>
  </span>
}

pub fn width(part: Int, whole: Int) -> F64 {
  if whole == 0 { 0.0 } else { F64(part) * 100.0 / F64(whole) }
}

// A dot for each of the two right answers that make an item known.
pub view Streak(streak: Int) {
  <span class="streak" role="img" aria-label="{streak} of 2 right">
    for step in 1..=2 { <span class.done={streak >= step}></span> }
  </span>
}
