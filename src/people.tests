import tasks
import test_tabs { css }
import server/scenarios { TestClient, anonymous, checkpoint, wait }
import ./account
import ./helpers { account_id, invited, mailed_code, signed_in }
import ./main { age_invitations, play }
import ./people
import ./reset
import ./roles { Role }

test "a guest master invites another, demotes them, and disables them" with scenarios, test_tabs {
  play(() => {
    (office, since) = (signed_in("admin").open_tab("/people"), checkpoint())
    office.type("Their name", "ann")
    office.type("Their email", "ann@example.com")
    office.type("Their role", "guest master")
    office.click("Invite")
    anonymous().send(Server.reset.set_password(mailed_code("ann", since), "a-password"))

    ann = signed_in("ann")
    expect ann.send(Server.people.list()).size == 2
    office.click("Change ann@example.com")
    office.click("Make a monk")
    expect ann.send(Server.people.list()) fails e and e.kind is :forbidden
    office.click("Change ann@example.com")
    office.click("Disable")
    expect ann.send(Server.people.list()) fails e and e.kind is :signed_out
  })
}

test "a monk or a guest can't invite anyone, give a role or disable anyone" with scenarios {
  play(() => {
    ((ann, ann_id), (_, bo_id)) = (invited("ann", each(Role.guest, Role.monk)), invited("bo"))
    inviting = Server.people.invite("cy", "cy@example.com", :guest)
    expect ann.send(inviting) fails e and e.kind is :forbidden
    expect ann.send(Server.people.set_role(ann_id, :guest_master)) fails e and e.kind is :forbidden
    expect ann.send(Server.people.set_disabled(bo_id, true)) fails e and e.kind is :forbidden
  })
}

test "a guest master can disable another, even the first, but not themselves" with scenarios {
  play(() => {
    ((ann, ann_id), first) = (invited("ann", :guest_master), signed_in("admin"))
    ann.send(Server.people.set_disabled(account_id(ann, "admin"), true))
    expect first.send(Server.people.list()) fails e and e.kind is :signed_out
    expect ann.send(Server.people.set_disabled(ann_id, true)) fails e and e.kind is :forbidden
  })
}

test "a guest is found by a search, and made a guest master only after a question"
    with scenarios, test_tabs {
  play(() => {
    ((ann, _), _) = (invited("ann"), invited("bo"))
    office = signed_in("admin").open_tab("/people")
    office.type("Search", "ann")
    expect office.texts(css(".list small")) == ["ann@example.com · guest"]
    office.click("Change ann@example.com")
    office.click("Make a guest master")
    expect ann.send(Server.people.list()) fails e and e.kind is :forbidden
    office.click("Make guest master")
    expect ann.send(Server.people.list()).size == 3
  })
}

// Returns the code in their link.
fn invites(master: TestClient, name: Str, role: Role) -> Text {
  since = checkpoint()
  master.send(Server.people.invite(name, "{name}@example.com", role))
  mailed_code(name, since)
}

fn link_works(code: Str) -> Bool {
  anonymous().send(Server.reset.set_password(code, "a-password")) catch _ { return false }
  true
}

fn names_listed(master: TestClient) -> List<Text> {
  master.send(Server.people.list()).map(it => it.name).sorted()
}

test "a guest master's unused invitations end for good when she's demoted or disabled"
    with scenarios {
  play(() => {
    (admin, (ann, anns_id)) = (signed_in("admin"), invited("ann", :guest_master))
    bedes = invites(admin, "bede", :monk)
    hers = [invites(ann, "ann2", :guest_master), invites(ann, "cy", :monk)]
    (is_demoted, is_restored) = (each(true, false), each(false, true))
    if is_demoted {
      admin.send(Server.people.set_role(anns_id, :monk))
      if is_restored { admin.send(Server.people.set_role(anns_id, :guest_master)) }
    } else {
      admin.send(Server.people.set_disabled(anns_id, true))
      if is_restored { admin.send(Server.people.set_disabled(anns_id, false)) }
    }

    expect not hers.any(link_works)
    expect names_listed(admin) == ["Guest master", "ann", "bede"]
    wait(1h)
    since = checkpoint()
    for name in ["ann2", "cy"] {
      anonymous().send(Server.reset.send_link("{name}@example.com"))
    }

    wait(1h)
    expect since.outgoing_calls("MAIL").is_empty()
    expect link_works(bedes)
  })
}

test "an invitee's own new link ends with their invitation, unless they've used it" with scenarios {
  play(() => {
    (admin, (ann, anns_id)) = (signed_in("admin"), invited("ann", :guest_master))
    _ = (invites(ann, "cy", :guest_master), invites(ann, "di", :monk))
    wait(1h)
    since = checkpoint()
    for name in ["cy", "di"] {
      anonymous().send(Server.reset.send_link("{name}@example.com"))
    }

    cys = mailed_code("cy", since)
    expect link_works(mailed_code("di", since))

    admin.send(Server.people.set_role(anns_id, :monk))
    expect not link_works(cys) and names_listed(admin) == ["Guest master", "ann", "di"]
    expect signed_in("di").send(Server.account.me()).role is :monk
  })
}

test "an older invitation ends when any guest master is demoted or disabled, and not before"
    with scenarios {
  play(() => {
    (admin, (_, anns_id), (_, bos_id)) =
      (signed_in("admin"), invited("ann", :guest_master), invited("bo", :monk))
    older = invites(admin, "cy", :monk)
    _ = invites(admin, "di", :monk)
    age_invitations()
    sent_again = invites(admin, "di", :guest_master)

    // Bo is a monk, and Di has only been invited.
    admin.send(Server.people.set_disabled(bos_id, true))
    admin.send(Server.people.set_role(account_id(admin, "di"), :monk))
    admin.send(Server.people.set_role(anns_id, :guest_master))
    expect names_listed(admin).has("cy")

    if each(true, false) {
      admin.send(Server.people.set_role(anns_id, :guest))
    } else {
      admin.send(Server.people.set_disabled(anns_id, true))
    }

    expect not link_works(older) and link_works(sent_again)
    expect names_listed(admin) == ["Guest master", "ann", "bo", "di"]
  })
}

test "an invitation that's sent as its sender is demoted doesn't slip through" with scenarios {
  play(() => {
    (admin, (ann, anns_id)) = (signed_in("admin"), invited("ann", :guest_master))
    simulate(only: [], () => {
      _ = tasks.map_index(2, i => {
        if i == 1 { return admin.send(Server.people.set_role(anns_id, :monk)) }
        ann.send(Server.people.invite("cy", "cy@example.com", :guest_master)) catch e {
          expect e.kind is :forbidden
        }
      })

      expect names_listed(admin) == ["Guest master", "ann"]
    })
  })
}

type Sender = ann | bo
type Invitee = cy | di | ed

type Step =
  | invite(Sender, Invitee, Role)
  | use_link(Invitee)
  | set_role(Sender, Role)
  | set_disabled(Sender, Bool)

type Steps = List<Step> where it.size <= 12

test "whatever is done, a link works exactly if it's the last one sent and its sender has stayed" (
  steps: Steps,
) with scenarios {
  set_time_limit(3m)
  play(() => {
    (admin, ids) = (signed_in("admin"), Sender.all.map(it => invited(it.name, :guest_master).1))
    var open = Map<Invitee, (Sender, Text)>(), codes = List<Text>(), accepted = Set<Invitee>()
    for step in [Step.invite(:ann, :cy, :guest_master), :invite(:bo, :di, :monk)] + steps {
      match step {
        :invite(sender, invitee, role) => {
          person = admin.send(Server.people.list()).first_where(it => it.name == sender.name)
          if person?.role != :guest_master or person?.is_disabled == true { continue }
          if accepted.has(invitee) { continue }
          code = invites(signed_in(sender.name), invitee.name, role)
          codes.push(code)
          open[invitee] = (sender, code)
        }
        :use_link(invitee) => if open.swap_remove(invitee) is some((_, code)) {
          expect link_works(code)
          accepted.add(invitee)
        }
        :set_role(sender, role) => {
          admin.send(Server.people.set_role(ids[Int(sender)], role))
          if role is not :guest_master { open.retain((_, sent) => sent.0 != sender) }
        }
        :set_disabled(sender, is_disabled) => {
          admin.send(Server.people.set_disabled(ids[Int(sender)], is_disabled))
          if is_disabled { open.retain((_, sent) => sent.0 != sender) }
        }
      }
    }

    listed = names_listed(admin)
    for it in Invitee.all {
      expect listed.has(it.name) == (open.has(it) or accepted.has(it))
    }

    for code in codes {
      expect link_works(code) == open.any((_, sent) => sent.1 == code)
    }
  })
}
