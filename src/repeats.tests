// The refusals themselves are tried in requests.tests, correspondents.tests, redating.tests and
// old_book.tests. These are the cases that the rule lets through.
import server/backend { fake_user }
import server/private_rows { Private }
import server/scenarios
import ./helpers { asks, date, guest_master, joined, renames }
import ./main { play }
import ./state { Petition }

const anns_request = Request {
  asker: :guest("ann"),
  asked_on: date("2027-03-01"),
  anniversary: Anniversary { month: 5, day: 3 },
  days: 1,
}

fn departed(name: Str) -> Wording { Wording { name, intention: :departed } }

fn with_anns_requests(saved_names: [Str]) -> State {
  var db = State {}
  for name in saved_names {
    db.requests.insert(name, anns_request)
    db.petitions.insert(name, Private("ann", Petition { wording: departed(name) }))
  }

  db
}

test "a repeat that's saved already can still be corrected, but not into another repeat" {
  db = with_anns_requests(["Edith Marsh", "Edith  Marsh", "\u{3164}"])
  (ann, repeat) = (fake_user("ann"), departed("Edith  Marsh"))
  expect check_renamed(db, ann, anns_request, repeat, Wording {
    ..repeat,
    note: "My aunt",
  }) succeeds

  expect check_renamed(db, ann, anns_request, departed("\u{3164}"), repeat) fails _
}

test "a guest master's correction of a name is checked in his own requests, and not in a guest's"
    with scenarios {
  play(() => {
    (master, is_own) = (guest_master(), each(true, false))
    guest = if is_own { master } else { joined("ann") }
    (_, edyth) = (asks(guest, "Edith", 5, 4), asks(guest, "Edyth", 5, 4))
    expect (renames(master, edyth, "Edith") fails _) == is_own
  })
}
