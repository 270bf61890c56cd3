// The words about checks that several screens share.
import locale

pub view KeptMeaning() {
  <p class="muted kept-meaning">
    "A code is kept once it's right at a check, 20 hours or more after it was learned. "
    "It stays kept until it's missed, or its next check has been due for a week and 8 hours."
  </p>
}

pub fn checks_due(count: Int) -> Text {
  if count == 0 { "No checks due" } else { "{count.with_noun("check", "checks")} due" }
}

pub view CheckTime(at: Moment) { <time datetime="{at}">{locale.date_time(at)}</time> }
