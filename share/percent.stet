// Shares of sales, as the app works them out and writes them.

// Returns `part` of `whole` in tenths of a percent, or none if there's nothing to divide by. It's
// rounded down, so that nobody is shown 100% while there's a sale that they couldn't ring up.
pub fn tenths(part: Int, whole: Int) -> Int? {
  claim (result is none) == (whole <= 0)
  claim if result is some(share) and part >= 0 {
    share * whole <= part * 1000 < (share + 1) * whole
  }

  claim if result is some(share) and 0 <= part <= whole { (share == 1000) == (part == whole) }

  if whole <= 0 { none } else { part * 1000 / whole }
}

pub fn text(part: Int, whole: Int) -> Text {
  share = tenths(part, whole) else return "–"
  if share == 0 and part > 0 { return "<0.1%" }
  if share % 10 == 0 { "{share / 10}%" } else { "{share / 10}.{share % 10}%" }
}

expect text(1, 2) == "50%" and text(2, 3) == "66.6%" and text(7, 7) == "100%"
expect text(0, 5) == "0%" and text(1, 5_000) == "<0.1%" and text(9_999, 10_000) == "99.9%"
expect text(0, 0) == "–"
