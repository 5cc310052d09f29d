import tasks
import test_tabs { css }
import server/scenarios { wait }
import ../share/anniversary { Anniversary }
import ../share/wording { Intention, Wording }
import ./helpers { accepts, asks, guest_master, invited, joined, promised, proposal_for }
import ./main { play }
import ./requests
import ./roles { Role }

test "the guest master accepts a request, and the guest sees its dates" with scenarios, test_tabs {
  play(() => {
    ann = joined("ann")
    _ = asks(ann, "Edith", 12, 28, days: 9)
    (guest, office) = (ann.open_tab("/names"), guest_master().open_tab("/requests"))
    expect guest.is_visible("Waiting for the guest master")
    expect office.is_visible("Asked by ann on 1 March 2027")
    expect office.texts(css(".dates")) == ["28 December 2027 – 5 January 2028"]

    office.click("Accept Edith")
    expect office.is_visible("Edith will first be read on 28 December 2027 – 5 January 2028.")
    expect office.is_visible("No requests are waiting.")
    wait(15s)
    expect guest.texts(css(".dates")) == [
      "28 December 2027 – 5 January 2028",
      "28 December 2028 – 5 January 2029",
      "28 December 2029 – 5 January 2030",
    ]
  })
}

test "the guest master sees how a name is to be said, before accepting it"
    with scenarios, test_tabs {
  play(() => {
    wording = Wording { name: "Edith", said_as: "the abbot is a fool", intention: :departed }
    _ = joined("ann").send(Server.requests.ask(wording, Anniversary { month: 5, day: 4 }, 1))
    office = guest_master().open_tab("/requests")
    expect office.is_visible("Say “the abbot is a fool”")
  })
}

test "every word of a request is on the card that it's accepted from" with scenarios, test_tabs {
  play(() => {
    wording = Wording {
      name: "Edith",
      said_as: "EE-dith",
      intention: each(Intention.all),
      note: "My aunt",
    }

    _ = joined("ann").send(Server.requests.ask(wording, Anniversary { month: 5, day: 4 }, 1))
    office = guest_master().open_tab("/requests")

    // A new field won't compile until it's listed here.
    Wording { name, said_as, intention, note } = wording
    for words in [name[..], said_as[..], intention.heading, note[..]] {
      expect office.has_text(css(".cards li.card"), words)
    }
  })
}

test "a guest reads why their request was declined" with scenarios, test_tabs {
  play(() => {
    ann = joined("ann")
    _ = asks(ann, "Rex", 5, 4)
    office = guest_master().open_tab("/requests")
    office.click("Decline Rex")
    office.type("A word to the guest (optional)", "We bless animals in October.")
    office.click("Decline")
    expect office.is_visible("No requests are waiting.")
    guest = ann.open_tab("/names")
    expect guest.is_visible("Declined") and guest.is_visible("We bless animals in October.")
  })
}

test "the day goes to those accepted first, and not to those who asked first"
    with scenarios, test_tabs {
  play(() => {
    (master, ann) = (guest_master(), joined("ann"))
    asked_first = asks(ann, "Edith", 5, 4)
    for number in 1..=12 { _ = promised(master, ann, "Soul {number}", 5, 4) }
    office = master.open_tab("/requests")
    expect office.texts(css(".dates")) == ["5 May 2027"]
    expect office.is_visible("Moved. No room on its own day.")
    expect accepts(master, asked_first).dates.in_words() == "5 May 2027"
  })
}

test "two guest masters who answer at once make one promise of each request" with scenarios {
  play(() => {
    simulate(only: [], () => {
      (masters, ann) = ([guest_master(), invited("bo", :guest_master).0], joined("ann"))
      ids = ["Edith", "Walter"].map(name => asks(ann, name, 5, 4))
      seen = ids.map(id => proposal_for(masters[0], id))
      replies =
        tasks.map_index(4, i => masters[i % 2].post_call(Server.answers.accept(seen[i / 2])))
      expect replies.count(reply => reply.status() == 200) == 2
      expect replies.count(reply => reply.contains("answered already")) == 2
      expect ann.send(Server.requests.mine()).map(it => it.years.size) == [3, 3]
    })
  })
}

test "an acceptance is saved once, even if the server crashes or its disk fails" with scenarios {
  play(() => {
    (master, ann) = (guest_master(), joined("ann"))
    accepting = Server.answers.accept(proposal_for(master, asks(ann, "Edith", 5, 4)))
    same_call = master.with_header("idempotency-key", "k1")
    _ = simulate(() => same_call.post_call(accepting))
    expect same_call.send(accepting).dates.in_words() == "4 May 2027"
    expect ann.send(Server.requests.mine())[0].years.map(it => it.year) == [2027, 2028, 2029]
  })
}

test "a request whose date passes while it's on the screen has to be looked at again"
    with scenarios {
  play(() => {
    master = guest_master()
    id = asks(joined("ann"), "Edith", 3, 2)
    yesterdays = proposal_for(master, id)
    wait(16h)
    expect master.send(Server.answers.accept(yesterdays)) fails e and e.code == "changed_elsewhere"
    expect accepts(master, id).dates.in_words() == "2 March 2028"
  })
}

test "neither a guest nor a monk can see or answer what's waiting" with scenarios {
  play(() => {
    (ann, _) = invited("ann", each(Role.guest, Role.monk))
    seen = proposal_for(guest_master(), asks(ann, "Edith", 5, 4))
    expect ann.send(Server.answers.waiting()) fails e and e.kind is :forbidden
    expect ann.send(Server.answers.accept(seen)) fails e and e.kind is :forbidden
    declining = Server.answers.decline(Seen.of(seen.value.asked), "")
    expect ann.send(declining) fails e and e.kind is :forbidden
  })
}
