// Takes generated classes through two rounds, on the server and in a plain model of NOTES.md.
import calls
import random
import server/scenarios { TestClient, kill, start }
import ../share/habits { Habits, Level }
import ../share/ticks { Answers, Ticks, all_ticked }
import ./backups
import ./helpers {
  close_round, id_of, joined, open_a_round, ranked_names, sample_profile, set_smoking, signed_in,
  standings, write_profile,
}
import ./main { play }
import ./notices { MyNotice }
import ./pairing/leftovers { Person, covers_by_hand, second_step_by_hand }
import ./pairing/matching
import ./pairing/preferences { all_pairings, count_by_hand, preferences_of, random_lists }
import ./pairs
import ./rounds { Summary, Title }

const names: List<Text> = ["ann", "bo", "cy", "di", "ed", "flo"]

type Student = Size where it < 6

type Action =
  | join(Student)
  | leave(Student)
  | take_out(Student)
  | add(Student, Student)
  | remove(Student, Student)
  | move(Student, Student, before: Student?)
  | set_smoking(Student, Level)
  | keep(Student, Student, shown: Level)
  | set_backup(Student, is_on: Bool)
  | tick_all_but_smoking(Student, Level)
  | exclude(Student, Student)
  | undo_exclusion(Student, Student)
  | end_first_pair(Student)
  | crash

type Actions = List<Action> where it.size <= 20

// The server's side, with the round that's being played.
data Campus { officer: TestClient, students: List<TestClient>, ids: List<Text>, round: Summary }

// One student's side of the model.
data Model {
  is_in: Bool = false,
  ranking: List<Size> = [],
  smoking: Level = :middle,
  accepted: Map<Size, Level> = Map(),
  has_backup: Bool = false,
  unticked: List<(Int, Level)> = [],
  excluded: List<Size> = [],
  excluded_at_closing: List<Size> = [],
  has_result: Bool = false,
  roommate: Size? = none,
  first_roommate: Size? = none,
  former_roommates: List<Size> = [],
  unpaired_in: Text? = none,
  notice: MyNotice? = none,
}

test "the server agrees with a plain model" (
  seed: Int,
  first: Actions,
  dropout: Student,
  second: Actions,
) with scenarios {
  set_time_limit(5m)

  // Short rankings leave more for the backups to do. In the second round, that includes passing
  // over former roommates.
  (first_percent, second_percent) = each((55, 100), (15, 100), (15, 0))
  play(() => {
    officer = signed_in("admin")
    students = names.map(name => joined(name))
    for at, student in students { write_profile(student, sample_profile("I'm {names[at]}.")) }
    ids = names.map(name => id_of(officer, name))
    var models = List.filled(names.size, Model {})
    for (is_first, percent, actions) in [
      (true, first_percent, copy first),
      (false, second_percent, copy second),
    ] {
      title: Title = if is_first { "Fall" } else { "Late" }
      campus = Campus { officer, students, ids, round: open_a_round(officer, title) }
      opening: List<Action> = [:end_first_pair(dropout)]
      building_up = ranking_up(random_lists(seed, names.size, percent)) + backing_up(seed)
      exclusions = if is_first { excluding_some(seed) } else { [] }
      for action in opening + building_up + exclusions + actions {
        expect campus.accepts(action) == apply(edit models, action, title)
      }

      for at, student in students { check_result(student, models[at]) }

      lists = check_rankings(campus, models)
      check_backups(campus, models, lists)
      close_round(officer, campus.round.number)
      partners = check_published(campus, models, lists)
      for at in 0..names.size {
        if models[at].is_in {
          roommate = if partners[at] == at { none } else { some(partners[at]) }
          models[at] = Model {
            smoking: models[at].smoking,
            excluded_at_closing: models[at].excluded,
            has_result: true,
            roommate,
            first_roommate: if is_first { roommate } else { models[at].first_roommate },
            former_roommates: models[at].former_roommates,
            unpaired_in: if roommate is none { some(Text(title)) } else { none },
          }
        }

        check_result(students[at], models[at])
      }
    }
  })
}

// Generated actions alone would seldom build up rankings that are worth pairing.
fn ranking_up(lists: [List<Size>]) -> List<Action> {
  var actions = List.filled_by(lists.size, student => Action.join(student))
  for student, list in lists {
    for other in list { actions.push(:add(student, other)) }
  }

  actions
}

// Turns on about two thirds of the backups.
fn backing_up(seed: Int) -> List<Action> {
  var rng = random.new(u64.wrap(seed))
  List.filled_by(names.size, student => Action.set_backup(student, rng.below(3) > 0))
}

// About half of them exclude someone, so that the second round has exclusions to start from.
fn excluding_some(seed: Int) -> List<Action> {
  var rng = random.new(u64.wrap(seed) +% 1), actions = List<Action>()
  for student in 0..names.size {
    if rng.below(2) == 0 { actions.push(:exclude(student, rng.below(names.size))) }
  }

  actions
}

// Returns whether the action should be accepted.
fn apply(edit models: List<Model>, action: Action, title: Text) -> Bool {
  match action {
    :join(student) => {
      if models[student].roommate is not none { return false }
      if not models[student].is_in {
        models[student].excluded = models[student].excluded_at_closing
      }

      models[student].is_in = true
      models[student].notice = none
    }
    :leave(student) | :add(student, _) | :remove(student, _) | :move(student, _, _)
      if not models[student].is_in => return false
    :set_backup(student, _)
        | :tick_all_but_smoking(student, _)
        | :exclude(student, _)
        | :undo_exclusion(student, _) if not models[student].is_in => return false
    :leave(student) | :take_out(student) => {
      if action is :take_out(_) and models[student].is_in {
        models[student].notice = :taken_out(title)
      }

      models[student] = Model {
        ..models[student],
        is_in: false,
        ranking: [],
        has_backup: false,
        unticked: [],
        excluded: [],
      }
    }
    :add(student, other) => {
      if other == student or not models[other].is_in { return false }
      models[student].excluded.retain(it => it != other)
      if not models[student].ranking.has(other) {
        models[student].ranking.push(other)
        models[student].accepted[other] = models[other].smoking
      }
    }
    :remove(student, other) => models[student].ranking.retain(it => it != other)
    :move(student, other, before) => {
      edit ranking = models[student].ranking
      if not ranking.has(other) or not ranking.has(before else other) { return false }
      if before == other { return true }
      ranking.retain(it => it != other)
      ranking.insert(ranking.find_where(it => before == it) else ranking.size, other)
    }
    :set_smoking(student, level) => models[student].smoking = level
    :keep(student, other, shown) => {
      if not models[student].ranking.has(other) { return false }
      models[student].accepted[other] = shown
    }
    :set_backup(student, is_on) => models[student].has_backup = is_on
    :tick_all_but_smoking(student, level) => models[student].unticked = [(5, level)]
    :exclude(student, other) => {
      is_known =
        models[other].is_in or (models[student].ranking + models[student].excluded).has(other)
      if other == student or not is_known { return false }
      models[student].ranking.retain(it => it != other)
      models[student].excluded.push(other)
    }
    :undo_exclusion(student, other) => models[student].excluded.retain(it => it != other)
    :end_first_pair(student) => {
      other = models[student].first_roommate else return false
      if models[student].roommate is none { return true }
      for (at, former) in [(Size(student), other), (other, Size(student))] {
        models[at] = Model {
          ..models[at],
          has_result: false,
          roommate: none,
          former_roommates: models[at].former_roommates + [former],
          notice: :pair_ended("Fall"),
        }
      }
    }
    :crash => {}
  }

  true
}

fn Campus.accepts(self, action: Action) -> Bool {
  round = @round.number
  reply = match action {
    :join(at) => @students[at].post_call(Server.entries.join(round, @round.join_code))
    :leave(at) => @students[at].post_call(Server.entries.leave(round))
    :take_out(at) => @officer.post_call(Server.roster.take_out(round, @ids[at]))
    :add(at, other) => @students[at].post_call(Server.rankings.add(round, @ids[other]))
    :remove(at, other) => @students[at].post_call(Server.rankings.remove(round, @ids[other]))
    :move(at, other, before) => @students[at].post_call(
      Server.rankings.move(round, @ids[other], before.map(it => copy @ids[it]))
    )
    :set_smoking(at, level) => {
      set_smoking(@students[at], level)
      return true
    }
    :keep(at, other, smoking) => {
      shown = Habits { ..sample_profile("Hi.").habits, smoking }
      @students[at].post_call(Server.rankings.keep(round, @ids[other], shown))
    }
    :set_backup(at, is_on) => @students[at].post_call(Server.backups.set_on(round, is_on))
    :tick_all_but_smoking(at, level) => {
      smoking = Answers { low: level != :low, middle: level != :middle, high: level != :high }
      saved = (@students[at].send(Server.backups.mine()).ticks) catch _ { all_ticked }
      change = calls.Edit.of(saved, Ticks { ..all_ticked, smoking })
      @students[at].post_call(Server.backups.set_ticks(round, change))
    }
    :exclude(at, other) => @students[at].post_call(Server.backups.exclude(round, @ids[other]))
    :undo_exclusion(at, other) =>
      @students[at].post_call(Server.backups.undo_exclusion(round, @ids[other]))
    :end_first_pair(at) => @officer.post_call(Server.pairs.end(1, @ids[at]))
    :crash => {
      kill()
      start([])
      return true
    }
  }

  expect reply.status() < 500
  reply.status() == 200
}

// Returns everyone's ranking, without those who have left.
fn check_rankings(campus: Campus, models: [Model]) -> List<List<Size>> {
  for at, student in campus.students {
    if models[at].is_in {
      expect ranked_names(student) == models[at].ranking.map(other => {
        if models[other].is_in { copy names[other] } else { "{names[other]} (left)" }
      })

      changes = models[at].ranking.map(other => {
        (accepted, current) = (models[at].accepted.get(other), models[other].smoking)
        if models[other].is_in and accepted != current {
          accepted.map(it => (it, current))
        } else {
          none
        }
      })

      expect changes == student.send(Server.rankings.mine()).classmates.map(choice => {
        choice.mark.map(mark => (mark.accepted.smoking, mark.current.smoking))
      })

      expect student.send(Server.entries.progress()).round?.marked
        == changes.count(it => it is not none)
    }
  }

  models.map(model => model.ranking.filter(other => models[other].is_in))
}

fn people_of(models: [Model], lists: [List<Size>]) -> List<Person> {
  List.filled_by(models.size, at => {
    Model { smoking, has_backup, unticked, excluded, former_roommates, .. } = models[at]
    answers = List.filled(5, Level.middle) + [smoking]
    Person { ranking: lists[at], answers, has_backup, unticked, excluded, former_roommates }
  })
}

fn check_backups(campus: Campus, models: [Model], lists: [List<Size>]) {
  everyone = people_of(models, lists)
  for at, student in campus.students {
    if not models[at].is_in { continue }
    var cards = List<Text>()
    for other, name in names {
      if other == at or not models[other].is_in { continue }
      uncovered = if models[at].excluded.has(other) { "excluded" } else { "neither" }
      cards.push(
        "{name}: {if covers_by_hand(everyone, at, other) { "covered" } else { uncovered }}"
      )
    }

    expect standings(student).sorted() == cards
    expect former_roommates_of(student)
      == models[at].former_roommates.filter(it => models[it].is_in).map(it => copy names[it])
    backup = student.send(Server.backups.mine())
    expect backup.covered == cards.count(it => it.ends_with("covered"))
    absent = models[at].excluded.filter(it => not models[it].is_in).map(it => copy names[it])
    expect backup.excluded_leavers.map(it => it.name).sorted() == Set.of(absent).keys().sorted()
  }

  expect campus.officer.send(Server.rounds.one(campus.round.number)).turnout.backups
    == models.count(model => model.has_backup)
}

fn former_roommates_of(student: TestClient) -> List<Text> {
  cards = student.send(Server.classmates.browse("", none, 1)).classmates
  cards.filter(card => card.is_former_roommate).map(card => card.name)
}

// Returns everyone's partner, as the officer is shown them.
fn check_published(campus: Campus, models: [Model], lists: [List<Size>]) -> List<Size> {
  rows = campus.officer.send(Server.roster.students(campus.round.number))
  var partners = List<Size>()
  for at, name in names {
    expect rows.count(row => row.name == name) == Int(models[at].is_in)
    roommate = rows.first_where(row => row.name == name)?.roommate?.name
    partners.push(names.find_where(other => roommate == other) else at)
  }

  first_step = List.filled_by(names.size, at => {
    if lists[at].has(partners[at]) and lists[partners[at]].has(at) {
      partners[at]
    } else {
      Size(at)
    }
  })

  (pairings, temptations) = (all_pairings(lists), count_by_hand(lists, partners))
  expect pairings.has(first_step)
  expect (count_by_hand(lists, first_step) == 0)
    == pairings.any(other => count_by_hand(lists, other) == 0)
  expect temptations <= count_by_hand(lists, first_step)
  expect partners == second_step_by_hand(people_of(models, lists), first_step)

  // Several pairings may be stable, and backups mustn't change which one is chosen.
  expect first_step == matching.find(preferences_of(lists)).partners

  report = campus.officer.send(Server.rounds.one(campus.round.number)).report
  unpaired = rows.count(row => row.roommate is none)
  expect report?.temptations == temptations
  expect report?.backup_pairs == partners.count(at => at < partners[at] and first_step[at] == at)
  expect report?.unpaired == unpaired and report?.pairs == (rows.size - unpaired) / 2
  partners
}

fn check_result(student: TestClient, model: Model) {
  shown = student.send(Server.results.mine())
  expect (shown is not none) == model.has_result
  expect shown?.roommate.map(it => "{it.name}, {it.email}, {it.profile.about}")
    == model.roommate.map(at => "{names[at]}, {names[at]}@example.com, I'm {names[at]}.")

  unpaired = if model.is_in {
    none
  } else {
    model.unpaired_in.map(title => MyNotice.unpaired(title))
  }

  expect student.send(Server.notices.mine())
    == if model.notice is none { unpaired } else { model.notice }
}
