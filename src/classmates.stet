// The profiles that a student browses.
import text_search
import unicode
import extra/text_order
import server/backend { User }
import ../share/habits { Habit }
import ./access { Entrant }
import ./account
import ./backups
import ./profiles { Profile }
import ./stability
import ./state { State }

// Where a classmate stands with the reader's own backup.
pub type Standing = covered | excluded

// A former roommate is never covered, but can be ranked or excluded like anyone else.
pub data Classmate {
  key id: Text,
  name: Text,
  profile: Profile,
  in_common: List<Habit>,
  standing: Standing?,
  is_former_roommate: Bool,
}

// One page of the `total` classmates that match.
pub data Found { classmates: List<Classmate>, total: Size, page: Size, page_count: Size }

const page_size = 24

fn describe(
  db: State,
  viewer: Entrant,
  id: Str,
  standing: Standing?,
  is_former_roommate: Bool,
) -> Classmate {
  profile = access.profile_in_round(db, viewer, id)
  in_common = profile.habits.in_common(access.profile_in_round(db, viewer, viewer.id).habits)
  Classmate { id, name: account.name_of(db, id), profile, in_common, standing, is_former_roommate }
}

// Those who have the most in common with the user come first. Rankings play no part in the order.
export query browse(
  user: User,
  db: State,
  search: Text,
  must_share: Habit?,
  page: Int,
  only: Standing? = none,
) -> Found {
  // A card says "Former roommate" just if the office ended that classmate's pair with the reader.
  claim if succeeds {
    every card in result.classmates {
      card.is_former_roommate
        == stability.class_of(db, db.rounds.size()).is_former_roommate(user.id, card.id)
    }
  }

  viewer = access.viewer(db, user)
  ranking = access.own_ranking(db, viewer)
  covered = Set.of(backups.covered(db, viewer, ranking))
  former_roommates = access.own_former_roommates(db, viewer)
  var found = access.classmates(db, viewer).map(id => {
    standing = standing_of(id, covered, ranking.backup.excluded)
    describe(db, viewer, id, standing, former_roommates.has(id))
  })

  if only is not none { found.retain(classmate => classmate.standing == only) }

  // The search may be very long, so it's folded just once.
  folded_search = text_search.fold(unicode.trim(search))
  found.retain(classmate => is_match(classmate, folded_search, must_share))

  // The prover is slow to follow the cards through a sort, so each sort has the fact just above it.
  prove every card in found { card.is_former_roommate == former_roommates.has(card.id) }
  text_order.sort_by(edit found, classmate => classmate.name)
  prove every card in found { card.is_former_roommate == former_roommates.has(card.id) }
  found.sort_by(classmate => -classmate.in_common.size)

  page_count = max(1, found.size.ceil_div(page_size))
  shown = page.clamp(1, page_count)
  classmates = found[(shown - 1) * page_size..min(shown * page_size, found.size)]
  Found { classmates, total: found.size, page: shown, page_count }
}

fn standing_of(id: Str, covered: Set<Text>, excluded: Set<Text>) -> Standing? {
  if excluded.has(id) { :excluded } else if covered.has(id) { :covered } else { none }
}

fn is_match(classmate: Classmate, folded_search: Str, must_share: Habit?) -> Bool {
  if must_share is some(habit) and not classmate.in_common.has(habit) { return false }
  Classmate { name, profile, .. } = classmate
  folded_search.is_empty()
    or text_search.fold("{name}\n{profile.subject}\n{profile.about}").contains(folded_search)
}
