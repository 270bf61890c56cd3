// The waits between a known item's checks.

const day = 24h

// How long an item stays kept once its wait has ended.
const grace = day * 7

const shift = 8h

// Each check that's passed leads to a longer wait, and `leeway` is how long before its end the next
// check falls due. The first has none, since no code may be kept within 20 hours of being learned.
pub table Stage | length: Duration | leeway: Duration {
  learned       | 20h              | 0h
  passed_once   | day * 3          | shift
  passed_twice  | day * 7          | shift
  passed_thrice | day * 21         | shift
  passed_more   | day * 60         | shift
}

table after_a_pass(stage: Stage) -> Stage {
  :learned      => :passed_once
  :passed_once  => :passed_twice
  :passed_twice => :passed_thrice
  else          => :passed_more
}

pub data Wait { stage: Stage, ends: Moment }

// From this time on, a right answer passes the check.
pub fn Wait.falls_due(self) -> Moment { @ends - @stage.leeway }

pub fn Wait.is_kept(self, now: Moment) -> Bool { @stage != :learned and now < @ends + grace }

// Returns an item's wait after a right answer that leaves it known. `wait` is the one that it had,
// which is none if this answer is what makes it known.
pub fn after_right_answer(wait: Wait?, at: Moment) -> Wait {
  current = wait else return starting(:learned, at)
  if at < current.falls_due() { current } else { starting(after_a_pass(current.stage), at) }
}

fn starting(stage: Stage, at: Moment) -> Wait { Wait { stage, ends: at + stage.length } }
