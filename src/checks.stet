// The waits between a known item's checks.

const day = 24h

// How long an item stays kept once its wait has ended.
const grace = day * 7

// Each check that's passed leads to a longer wait.
pub table Stage | length: Duration {
  learned       | 20h
  passed_once   | day * 3
  passed_twice  | day * 7
  passed_thrice | day * 21
  passed_more   | day * 60
}

table after_a_pass(stage: Stage) -> Stage {
  :learned      => :passed_once
  :passed_once  => :passed_twice
  :passed_twice => :passed_thrice
  else          => :passed_more
}

pub data Wait { stage: Stage, ends: Moment }

pub fn Wait.is_kept(self, now: Moment) -> Bool { @stage != :learned and now < @ends + grace }

// Returns an item's wait after a right answer that leaves it known. `wait` is the one that it had,
// which is none if this answer is what makes it known.
pub fn after_right_answer(wait: Wait?, at: Moment) -> Wait {
  current = wait else return starting(:learned, at)
  if at < current.ends { current } else { starting(after_a_pass(current.stage), at) }
}

fn starting(stage: Stage, at: Moment) -> Wait { Wait { stage, ends: at + stage.length } }
