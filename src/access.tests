import server/access_test { Customer }
import server/scenarios { anonymous }
import server/two_worlds
import ./account { joined, signed_in }
import ./answers { promised }
import ./main { play }
import ./people { invited }
import ./requests { seen }

// This fails if a guest can see or change what's another's, or use what's only for the community.
// It finds each export by itself.
test "each route keeps users apart" with scenarios {
  set_time_limit(5m)
  access_test.run(play, set_up_users, [
    :shared("/_calls/account/join"),
    :shared("/_calls/reset/*"),
  ])
}

// The test above lets a `:shared` route send anything. This one plays a scene twice, changing only
// a secret, and fails if any route then sends an outsider something different.
test "only a guest master can tell what someone's email address is" with scenarios {
  set_time_limit(5m)
  two_worlds.run(play, worlds => {
    (admin, (bo, _)) = (signed_in("admin"), invited("bo"))
    _ = worlds.secretly_either(
      owner: admin,
      outsiders: [bo, anonymous()],
      () => admin.post_call(Server.people.invite("Ann", "ann@example.com", :guest)),
      () => admin.post_call(Server.people.invite("Ann", "amy@example.com", :guest)),
    )
  })
}

const only_for_guest_masters = "/_calls/people/* /_calls/answers/*"

// This is called for each of two users, on one server. If the test can't make an export work, it
// prints a line to add here, and a release waits for that.
fn set_up_users(name: Str) -> Customer {
  (user, signed_out, admin) = (joined(name), joined("old-{name}"), signed_in("admin"))
  expect signed_out.post("/_calls/sign_out", "").status() == 204
  ((monk, _), (leaver, leaver_id)) =
    (invited("monk-{name}", :monk), invited("left-{name}", :guest_master))
  _ = promised(admin, user, "{name}kept", 5, 4)
  user.send(Server.requests.release(seen(user, promised(admin, user, "{name}released", 6, 4))))
  Customer {
    people: [user],
    staff: [copy admin, copy monk],  // They may see other people's names.
    staff_only: ["/_calls/people/*", "/_calls/answers/*"],
    refused: [(signed_out, "/_calls/account/me"), (monk, only_for_guest_masters)],
    leavers: [(leaver, admin.new_call(Server.people.set_disabled(leaver_id, true)))],
  }
}
