// The answers that a student can live with, for each habit.
import ./habits { Habits, Level }

pub data Answers { low: Bool, middle: Bool, high: Bool }
  where low or middle or high, "Tick at least one answer."

pub data Ticks {
  sleep: Answers,
  tidiness: Answers,
  noise: Answers,
  guests: Answers,
  warmth: Answers,
  smoking: Answers,
}

const any_answer = Answers { low: true, middle: true, high: true }

pub const all_ticked: Ticks = Ticks {
  sleep: any_answer,
  tidiness: any_answer,
  noise: any_answer,
  guests: any_answer,
  warmth: any_answer,
  smoking: any_answer,
}

pub fn Ticks.allow(self, theirs: Habits) -> Bool {
  @sleep.has(theirs.sleep)
    and @tidiness.has(theirs.tidiness)
    and @noise.has(theirs.noise)
    and @guests.has(theirs.guests)
    and @warmth.has(theirs.warmth)
    and @smoking.has(theirs.smoking)
}

fn Answers.has(self, level: Level) -> Bool {
  match level {
    :low => @low
    :middle => @middle
    :high => @high
  }
}
