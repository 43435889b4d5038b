import avatar { Avatar }
import icons { Icon }
import ../../share/habits { Habit }
import ../../src/profiles { Profile }

// A profile, with a tick on each habit that the reader shares.
pub view ProfileSummary(name: Str, profile: Profile, in_common: [Habit] = []) {
  <div class="who">
    <Avatar name={name}/>
    <div><h3>{name}</h3><small class="muted">{profile.subject}</small></div>
  </div>
  <p class="about">{profile.about}</p>
  <div class="habits">
    for habit in Habit.all {
      is_shared = in_common.has(habit)
      <span class="badge" class.primary={is_shared}>
        if is_shared { <Icon name={icons.check} aria-label="Like you"/> }
        {habit.answer(profile.habits.level(habit))}
      </span>
    }
  </div>
}
