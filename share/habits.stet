// The questions that a profile answers. Each habit is a scale with three levels.

pub table Habit | label: Str    | question: Str {
  sleep         | "Sleep"       | "When do you go to bed?"
  tidiness      | "Tidiness"    | "How tidy do you keep a room?"
  noise         | "Noise"       | "What do you study to?"
  guests        | "Guests"      | "How often would you have friends over?"
  warmth        | "Temperature" | "How warm do you like a room?"
  smoking       | "Smoking"     | "Do you smoke or vape?"
}

pub type Level = low | middle | high

pub data Habits {
  sleep: Level,
  tidiness: Level,
  noise: Level,
  guests: Level,
  warmth: Level,
  smoking: Level,
}

pub fn Habits.level(self, habit: Habit) -> Level {
  match habit {
    :sleep => @sleep
    :tidiness => @tidiness
    :noise => @noise
    :guests => @guests
    :warmth => @warmth
    :smoking => @smoking
  }
}

pub fn Habits.in_common(self, others: Habits) -> List<Habit> {
  Habit.all.filter(habit => @level(habit) == others.level(habit))
}

// Each answer has to make sense without its question, since that's how a classmate's card shows it.
pub table Habit.answer(self, level: Level) -> Str {
  :sleep    | :low    => "Early to bed"
  :sleep    | :middle => "Bed by midnight"
  :sleep    | :high   => "Night owl"
  :tidiness | :low    => "Happily messy"
  :tidiness | :middle => "Mostly tidy"
  :tidiness | :high   => "Spotless"
  :noise    | :low    => "Needs quiet"
  :noise    | :middle => "Some noise is fine"
  :noise    | :high   => "Music on"
  :guests   | :low    => "Rarely hosts"
  :guests   | :middle => "Weekend guests"
  :guests   | :high   => "Open door"
  :warmth   | :low    => "Cool room"
  :warmth   | :middle => "Mild room"
  :warmth   | :high   => "Warm room"
  :smoking  | :low    => "Never smokes"
  :smoking  | :middle => "Smokes socially"
  :smoking  | :high   => "Smokes daily"
}

test "each habit reads its own answer" (habits: Habits) {
  Habits { sleep, tidiness, noise, guests, warmth, smoking } = habits
  expect Habit.all.map(habit => habits.level(habit))
    == [sleep, tidiness, noise, guests, warmth, smoking]
}
