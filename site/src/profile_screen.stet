// Where a student writes their profile.
import editing { Draft }
import router
import widgets/toasts
import ../../share/habits { Habit, Level }
import ../../src/profiles
import ./layout { Field, Shell }

view ProfileScreen() at "/profile" in Shell {
  live profile = await Server.profiles.mine()
  var draft = Draft.of(@profile)

  <title>"Your profile"</title>
  <main class="flow narrow">
    <hgroup>
      <h1>"Your profile"</h1>
      <p>
        "Classmates in your round see this, and so does the housing office. Say how you really live."
      </p>
    </hgroup>
    <form
      class="card"
      edits={edit @draft}
      key={1}
      on.submit={
        await Server.profiles.save(form)
        toasts.show("Your profile is saved.", kind: :success)
        router.push("/")
      }
    >
      <Field label="What you're studying" value={edit @draft.subject} placeholder="Optional"/>
      <div>
        <label>
          "About you"
          <textarea
            value={edit @draft.about}
            placeholder="What would someone want to know before sharing a room with you?"
            required
          ></textarea>
        </label>
      </div>
      <HabitField habit={:sleep} level={edit @draft.habits.sleep}/>
      <HabitField habit={:tidiness} level={edit @draft.habits.tidiness}/>
      <HabitField habit={:noise} level={edit @draft.habits.noise}/>
      <HabitField habit={:guests} level={edit @draft.habits.guests}/>
      <HabitField habit={:warmth} level={edit @draft.habits.warmth}/>
      <HabitField habit={:smoking} level={edit @draft.habits.smoking}/>
      <footer><button class="primary">"Save profile"</button></footer>
    </form>
  </main>
}

view HabitField(habit: Habit, edit level: Draft<Level>) {
  <fieldset>
    <legend>{habit.question}</legend>
    <div class="choices">
      for choice in Level.all {
        <label>
          <input type="radio" value={choice.name} checked={edit @level}/>
          {habit.answer(choice)}
        </label>
      }
    </div>
  </fieldset>
}
