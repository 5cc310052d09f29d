import time { YearMonth }
import server/access_test { Customer }
import server/scenarios { Reply, TestClient, anonymous, checkpoint, wait }
import server/two_worlds
import ../share/anniversary { Anniversary }
import ../share/correspondent { Correspondent }
import ../share/wording { Intention }
import ./correspondents
import ./helpers {
  accepts, invited, joined, mailed_code, mrs_hale, promised, redates, seen, signed_in, writes_in,
}
import ./main { play }
import ./old_book
import ./people
import ./requests
import ./post
import ./reading
import ./reset
import ./feasts
import ./house_time

// This fails if a guest can see or change what's another's, or use what's only for the community.
// It finds each export by itself.
test "each route keeps users apart" with scenarios {
  set_time_limit(5m)
  access_test.run(play, set_up_users, [
    :shared("/_calls/account/join"),
    :shared("/_calls/reset/*"),
  ])
}

// The test above lets a `:shared` route send anything. This one plays a scene twice, changing only
// a secret, and fails if any route then sends an outsider something different.
test "only a guest master can tell what someone's email address is" with scenarios {
  set_time_limit(5m)
  two_worlds.run(play, worlds => {
    (admin, (bo, _)) = (signed_in("admin"), invited("bo"))
    _ = worlds.secretly_either(
      owner: admin,
      outsiders: [bo, anonymous()],
      () => admin.post_call(Server.people.invite("Ann", "ann@example.com", :guest)),
      () => admin.post_call(Server.people.invite("Ann", "amy@example.com", :guest)),
    )

    // The test can't make up a paste, a request or a letter that works.
    expect bo.send(Server.old_book.confirm("Ann\t\tWalter\t2 March")) fails _
    _ = ask_with_note(bo, "Walter", "")
    _ = writes_in(admin, mrs_hale, "Walter", 5, 4)
    expect bo.send(Server.post.mark_posted(admin.send(Server.post.due()))) fails _
  })
}

test "no other guest can tell whose name was asked for" with scenarios {
  set_time_limit(5m)
  two_worlds.run(play, worlds => {
    (master, ann, bo, visitor) = (signed_in("admin"), joined("ann"), joined("bo"), anonymous())
    walter = promised(master, bo, "Walter", 3, 2)
    _ = worlds.secretly_either(
      owner: ann,
      outsiders: [bo, visitor],
      () => ask_with_note(ann, "Edith", ""),
      () => ask_with_note(ann, "Agnes", ""),
    )
    _ = accepts(master, ann.send(Server.requests.mine())[0].asked.id)
    bo.send(Server.requests.release(seen(bo, walter)))
    expect bo.send(Server.reading.month(YearMonth { year: 2027, month: 3 })) fails _

    // The test can't make up a code that works, so the visitor brings a real one.
    since = checkpoint()
    master.send(Server.people.invite("Cy", "cy@example.com", :guest))
    visitor.send(Server.reset.set_password(mailed_code("cy", since), "a-password"))
  })
}

test "a monk can't tell what's in a note, or a name that's only been asked for" with scenarios {
  set_time_limit(5m)
  is_accepted = each(true, false)
  two_worlds.run(play, worlds => {
    (master, ann, (monk, _)) = (signed_in("admin"), joined("ann"), invited("bede", :monk))
    _ = worlds.secretly_either(
      owner: ann,
      outsiders: [monk],
      () => ask_with_note(ann, "Edith", "My mother"),
      () => ask_with_note(ann, if is_accepted { "Edith" } else { "Agnes" }, "My sister"),
    )
    if is_accepted {
      _ = accepts(master, ann.send(Server.requests.mine())[0].asked.id)
    }

    wait(24h)
  })
}

test "neither a guest nor a monk can tell who a correspondent is, or what's in her note"
    with scenarios {
  set_time_limit(5m)
  two_worlds.run(play, worlds => {
    (master, ann, (monk, _)) = (signed_in("admin"), joined("ann"), invited("bede", :monk))
    _ = worlds.secretly_either(
      owner: master,
      outsiders: [ann, monk],
      () => write_in_with_note(
        master,
        Correspondent { name: "Mrs Hale", address: "Mill" },
        "Uncle",
      ),
      () => write_in_with_note(
        master,
        Correspondent { name: "Mrs Gale", address: "Hill" },
        "Niece",
      ),
    )
    for outsider in [ann, monk] {
      expect outsider.send(Server.old_book.confirm("Mrs Hale\tMill\tWalter\t2 March")) fails _
    }

    wait(24h)
  })
}

fn write_in_with_note(master: TestClient, who: Correspondent, note: Str) -> Reply {
  wording = Wording { name: "Walter", intention: :departed, note }
  master.post_call(
    Server.correspondents.write_in(:typed(who), wording, Anniversary { month: 3, day: 2 }, 1)
  )
}

// Asks for the day after a scene begins.
fn ask_with_note(guest: TestClient, name: Str, note: Str) -> Reply {
  wording = Wording { name, intention: :departed, note }
  guest.post_call(Server.requests.ask(wording, Anniversary { month: 3, day: 2 }, 1))
}

// A monk may use only these, so a route that's added later is refused until it's listed.
const refused_to_monks = """
  /_calls/* except /_calls/account/* /_calls/reset/* /_calls/requests/* /_calls/reading/*
  /_calls/session /_calls/sign_out
  """

// This is called for each of two users, on one server. If the test can't make an export work, it
// prints a line to add here, and a release waits for that.
fn set_up_users(name: Str) -> Customer {
  (user, signed_out, admin) = (joined(name), joined("old-{name}"), signed_in("admin"))
  expect signed_out.post("/_calls/sign_out", "").status() == 204
  ((monk, _), (leaver, leaver_id)) =
    (invited("monk-{name}", :monk), invited("left-{name}", :guest_master))
  redates(admin, promised(admin, user, "{name}kept", 5, 3), 5, 4)
  user.send(Server.requests.release(seen(user, promised(admin, user, "{name}released", 6, 4))))
  for intention in Intention.all {
    who = Correspondent { name: "Mrs {name}sender", address: "{name}street" }
    wording = Wording { name: "{name}{intention.name}", intention }
    _ = admin.send(
      Server.correspondents.write_in(:typed(who), wording, Anniversary { month: 7, day: 4 }, 1)
    )
  }

  line = "Mr {name}paster\t\t{name}pasted\t4 August"
  _ = (admin.send(Server.old_book.preview(line)), admin.send(Server.old_book.confirm(line)))
  letters = admin.send(Server.post.due()).filter(letter => letter.to.name == "Mr {name}paster")
  _ = admin.send(Server.post.mark_posted(letters))
  _ = monk.send(Server.reading.month(YearMonth { year: 2027, month: 5 }))
  suggested = admin.send(Server.feasts.of_year(2028)).suggested
  _ = admin.send(Server.feasts.add(suggested[..2]))
  admin.send(Server.house_time.set_zone("UTC"))
  Customer {
    people: [user],
    staff: [copy admin, copy monk],  // They may see other people's names.
    staff_only: [
      "/_calls/people/*", "/_calls/answers/*", "/_calls/feasts/*", "/_calls/house_time/*",
      "/_calls/limits/*", "/_calls/register/*", "/_calls/reminders/*", "/_calls/reading/*",
      "/_calls/correspondents/*", "/_calls/old_book/*", "/_calls/post/*", "/_calls/redating/*",
    ],
    refused: [(signed_out, "/_calls/account/me"), (monk, refused_to_monks)],
    leavers: [(leaver, admin.new_call(Server.people.set_disabled(leaver_id, true)))],
  }
}
