// Introduces a student to their roommate.
import avatar { Avatar }
import icons { Icon }
import ../../share/habits { Habit, Habits }
import ../../src/results { MyResult, Roommate }

pub view Introduction(my_name: Str, outcome: MyResult, roommate: Roommate) {
  <div class="card hero">
    <div class="faces">
      <Avatar name={my_name} class="face"/><Avatar name={roommate.name} class="face"/>
    </div>
    <p class="muted">{outcome.round_title}</p>
    <h1>"Your roommate is {roommate.name}"</h1>
    if not roommate.profile.subject.is_blank() {
      <p class="muted">"Studying {roommate.profile.subject}"</p>
    }
    <p class="about">"“{roommate.profile.about}”"</p>
    <a class="button primary" href="mailto:{roommate.email}">
      <Icon name={icons.mail}/>"Say hello"
    </a>
    <small class="muted">{roommate.email}</small>
  </div>
  <Comparison mine={outcome.my_habits} theirs={roommate.profile.habits}/>
}

view Comparison(mine: Habits, theirs: Habits) {
  live in_common = mine.in_common(theirs)
  live differing = Habit.all.filter(habit => not @in_common.has(habit))

  <div class="columns">
    <section id="in-common">
      <h2>"What you have in common"</h2>
      if @in_common.is_empty() {
        <p class="empty">"None of your answers match, so there's plenty to talk about."</p>
      }
      <ul class="list">
        for habit in @in_common {
          <li><div>{habit.answer(mine.level(habit))}<small>{habit.label}</small></div></li>
        }
      </ul>
    </section>
    <section id="differing">
      <h2>"Worth talking about"</h2>
      if @differing.is_empty() { <p class="empty">"You gave all the same answers."</p> }
      <ul class="list">
        for habit in @differing {
          <li>
            <div>
              {talking_point(habit)}
              <small>
                "You: {habit.answer(mine.level(habit))}. Them: {habit.answer(theirs.level(habit))}."
              </small>
            </div>
          </li>
        }
      </ul>
    </section>
  </div>
}

table talking_point(habit: Habit) -> Str {
  :sleep    => "When do the lights go out on a weeknight?"
  :tidiness => "Who cleans what, and how often?"
  :noise    => "When is it time for headphones?"
  :guests   => "How much notice do you want before guests come?"
  :warmth   => "Is the window open or shut at night?"
  :smoking  => "How will you keep smoke out of the room?"
}
