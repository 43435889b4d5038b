import /src/helpers { sample_profile }
import /src/state { Backup }
import ./preferences { ClassSize, all_pairings, count_by_hand, random_lists }

fn without_backups(ids: [Text]) -> List<Applicant> {
  ids.map(id => Applicant {
    id,
    habits: sample_profile("Hi.").habits,
    backup: Backup {},
    former_roommates: Set(),
  })
}

test "roommates come back by id" {
  found = pair(without_backups(["cy", "ann", "bo"]), [["ann", "bo"], [], ["cy"]])
  expect found == Pairing { roommates: ["bo", none, "cy"], temptations: 0, backup_pairs: 0 }
}

test "it's stable whenever trying every pairing finds one that is" (seed: Int, size: ClassSize) {
  names: List<Text> = ["hal", "bo", "gus", "ann", "ed", "cy", "flo", "di"]
  ids = names[..size]
  for percent in [40, 70, 100] {
    lists = random_lists(seed, size, percent)
    found = pair(without_backups(ids), lists.map(list => list.map(other => copy ids[other])))
    partners = List.filled_by(size, student => {
      Size(ids.find_where(id => found.roommates[student] == id) else student)
    })

    pairings = all_pairings(lists)
    expect pairings.has(partners) and found.temptations == count_by_hand(lists, partners)
    expect (found.temptations == 0) == pairings.any(other => count_by_hand(lists, other) == 0)
  }
}
