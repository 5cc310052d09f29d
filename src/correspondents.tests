import calls { Edit }
import test_tabs { css }
import server/scenarios { checkpoint, wait }
import ./helpers {
  all_correspondents, correspondent_id, date, dates_of, fill_in, guest_master, invited, joined,
  mr_okoro, mrs_hale, promised, redates, renames, seen, sets_limit, writes_in,
}
import ./main { play }
import ./old_book
import ./people
import ./post
import ./reading
import ./register
import ./requests
import ./roles { Role }

test "a promise that's written in takes its turn in the book, and belongs to no account"
    with scenarios {
  play(() => {
    (master, ann, (monk, _)) = (guest_master(), joined("ann"), invited("bede", :monk))
    _ = sets_limit(master, "2027-04-01", 1)
    edith = promised(master, ann, "Edith", 5, 4)
    since = checkpoint()
    walter = writes_in(master, mrs_hale, "Walter", 5, 4)
    expect master.send(Server.register.entries()).map(it => "{it.number} {it.name} {it.asked_by}")
      == ["1 Edith ann", "2 Walter Mrs Hale"]
    expect dates_of(master, walter) == ["5 May 2027", "5 May 2028", "5 May 2029"]

    list = monk.post_call(Server.reading.list(date("2027-05-05")))
    expect list.contains("Walter") and not list.contains("Hale") and not list.contains("Mill")

    wait(1h)
    ann.send(Server.requests.release(seen(ann, edith)))
    expect dates_of(master, walter) == ["4 May 2027", "4 May 2028", "4 May 2029"]
    wait(1h)
    master.send(Server.requests.release(seen(master, walter)))
    wait(1h)
    expect since.outgoing_calls("MAIL admin@example.com").is_empty()
    expect since.outgoing_calls("MAIL ann@example.com").map(it => it.body.contains(edith))
      == [true, true]
    expect master.send(Server.requests.mine()).is_empty()
    expect ann.send(Server.requests.mine()).map(it => it.asked.id) == [edith]
  })
}

test "repeats are judged for each correspondent, however they're typed" with scenarios {
  play(() => {
    master = guest_master()
    walter = writes_in(master, mrs_hale, "Walter", 5, 4)
    for who in [mrs_hale, Correspondent { name: "mrs  hale", address: "2 mill lane" }] {
      expect writes_in(master, who, "walter", 5, 4) fails e
        and e.message == repeats.correspondent_refusal
    }

    _ = writes_in(master, Correspondent { ..mrs_hale, address: "9 High Street" }, "walter", 5, 4)
    _ = writes_in(
      master,
      Correspondent { name: "MRS HALE", address: "2 Mill\nLane" },
      "Walter",
      5,
      5,
    )
    master.send(Server.requests.release(seen(master, walter)))
    _ = writes_in(master, mrs_hale, "Walter", 5, 4)
    expect all_correspondents(master) == ["Mrs Hale|2 Mill Lane|3", "Mrs Hale|9 High Street|1"]
  })
}

test "a correction can't give a correspondent the same name twice" with scenarios {
  play(() => {
    master = guest_master()
    _ = writes_in(master, mrs_hale, "Walter", 5, 4)
    (hers, his) =
      (writes_in(master, mrs_hale, "Joan", 5, 4), writes_in(master, mr_okoro, "Ada", 5, 4))
    expect renames(master, hers, "walter") fails e and e.message == repeats.correspondent_refusal
    renames(master, hers, "JOAN")
    renames(master, his, "Walter")
  })
}

test "a correspondent may have more than 30 promises" with scenarios {
  play(() => {
    master = guest_master()
    for day in 1..=31 { _ = writes_in(master, mrs_hale, "Walter", 5, day) }
    expect all_correspondents(master) == ["Mrs Hale|2 Mill Lane|31"]
  })
}

test "a request that's refused leaves no new correspondent" with scenarios {
  play(() => {
    master = guest_master()
    _ = sets_limit(master, "2027-03-02", 1)
    for number in 1..=9 {
      _ = writes_in(master, mrs_hale, "Soul {number}", 3, 2, days: 40)
    }

    expect writes_in(master, mr_okoro, "Ada", 3, 2, days: 40) fails e
      and e.message.contains("too full")
    expect writes_in(master, mr_okoro, "...", 3, 1) fails e and e.field == "name"
    expect writes_in(master, Correspondent { name: "..." }, "Ada", 3, 1) fails e
      and e.message.contains("who asked")

    (wording, anniversary) =
      (Wording { name: "Ada", intention: :departed }, Anniversary { month: 3, day: 1 })
    expect master.send(
      Server.correspondents.write_in(:picked("nobody"), wording, anniversary, 1)
    ) fails e and e.kind is :not_found
    expect all_correspondents(master) == ["Mrs Hale|2 Mill Lane|9"]
  })
}

test "the guest master writes in for a new correspondent, and then picks her"
    with scenarios, test_tabs {
  play(() => {
    master = guest_master()
    _ = writes_in(master, mr_okoro, "Ada", 6, 1)
    office = master.open_tab("/book")
    office.click("Write in a request")
    office.type("Asked by", "...")
    office.type("Postal address (optional)", "2 Mill Lane")
    fill_in(office, "Walter", "4", "May", "3")
    office.type("A note for the guest master (optional)", "Her husband")
    office.click("Write it in")
    expect office.attribute("Asked by", "aria-invalid") == "true"
    office.type("Asked by", "Mrs Hale")
    office.click("Write it in")
    expect office.is_visible("Walter will first be read on 4–6 May 2027.")

    office.click("Write in a request")
    office.type("Asked by", "mill")
    office.click(css("[role=option]", text: "Mrs Hale 2 Mill Lane"))
    fill_in(office, "walter", "4", "May", "1")
    office.click("Write it in")
    expect office.has_text(css("form"), repeats.correspondent_refusal)
    office.type("Name to be read", "Joan")
    office.click("Write it in")
    expect office.texts(css("tbody td")).chunks(7).map(cells => cells[..3].join("|"))
      == ["Ada|1|Mr Okoro", "Walter|2|Mrs Hale", "Joan|3|Mrs Hale"]
    expect all_correspondents(master) == ["Mr Okoro||1", "Mrs Hale|2 Mill Lane|2"]

    office.click("Walter")
    expect office.is_visible("Mrs Hale, on 1 March 2027") and office.is_visible("Her husband")
  })
}

test "a correspondent is found and corrected, but not into another" with scenarios, test_tabs {
  play(() => {
    master = guest_master()
    office = master.open_tab("/book")
    office.click("Correspondents")
    expect office.is_visible("No request has been written in yet.")

    other = Correspondent { ..mrs_hale, address: "9 High Street" }
    _ = writes_in(master, other, "Walter", 12, 4)
    _ = writes_in(master, mrs_hale, "Ada", 5, 4)
    master.send(Server.requests.release(seen(master, writes_in(master, other, "Joan", 5, 4))))
    office.reload()
    office.type("Search", "high")
    expect office.texts(css("tbody td")) == ["Mrs Hale", "9 High Street", "2"]
    office.click("Mrs Hale")
    expect office.texts(css(".cards h2")) == ["Walter", "Joan"] and office.is_visible("Released")
    expect office.texts(css(".dates")) == ["4 December 2027", "4 December 2028", "4 December 2029"]

    office.click("Correct the name or address")
    office.type("Postal address (optional)", "2  mill lane")
    office.click("Save")
    expect office.has_text(css("form"), "Another correspondent has that name and address.")
    office.type("Postal address (optional)", "9 HIGH STREET")
    office.type("Name", "...")
    office.click("Save")
    expect office.attribute("Name", "aria-invalid") == "true"
    office.type("Name", "Mrs HALE")
    office.click("Save")
    expect all_correspondents(master) == ["Mrs HALE|9 HIGH STREET|2", "Mrs Hale|2 Mill Lane|1"]

    office.click("Walter")
    office.click("Mrs HALE")
    expect office.is_visible("9 HIGH STREET")
  })
}

test "a correspondent who moves keeps her promises, and frees her old address" with scenarios {
  play(() => {
    master = guest_master()
    _ = writes_in(master, mrs_hale, "Walter", 5, 4)
    (id, moved) =
      (correspondent_id(master, mrs_hale), Correspondent { ..mrs_hale, address: "9 High Street" })
    _ = master.send(Server.correspondents.correct(id, Edit.of(mrs_hale, moved)))
    expect writes_in(master, moved, "Walter", 5, 4) fails e
      and e.message == repeats.correspondent_refusal
    _ = writes_in(master, mrs_hale, "Walter", 5, 4)
    expect all_correspondents(master) == ["Mrs Hale|9 High Street|1", "Mrs Hale|2 Mill Lane|1"]

    late = Server.correspondents.correct(id, Edit.of(mrs_hale, mr_okoro))
    expect master.send(late) fails e and e.code == "changed_elsewhere"
  })
}

test "a guest master who's demoted loses the correspondents, even one he wrote in"
    with scenarios, test_tabs {
  play(() => {
    ((first, first_id), second) = (invited("bo", :guest_master), guest_master())
    walter = writes_in(first, mrs_hale, "Walter", 5, 4)
    (id, asked, due) =
      (correspondent_id(first, mrs_hale), seen(first, walter), first.send(Server.post.due()))
    second.send(Server.people.set_role(first_id, each(Role.guest, Role.monk)))

    wording = asked.value.wording
    change = Edit.of(wording, Wording { ..wording, name: "Rex" })
    for outsider in [first, joined("ann")] {
      expect outsider.send(Server.requests.mine()).is_empty()
      for reply in [
        outsider.post_call(Server.requests.one(walter)),
        outsider.post_call(Server.requests.correct(walter, change)),
        outsider.post_call(Server.requests.take_back(asked)),
        outsider.post_call(Server.requests.release(asked)),
      ] {
        expect reply.status() == 404 and reply.contains("no such request")
      }

      for reply in [
        outsider.post_call(Server.correspondents.list()),
        outsider.post_call(Server.correspondents.one(id)),
        outsider.post_call(Server.correspondents.correct(id, Edit.of(mrs_hale, mr_okoro))),
        outsider.post_call(
          Server.correspondents.write_in(:picked(id), wording, Anniversary { month: 6, day: 1 }, 1)
        ),
        outsider.post_call(Server.old_book.preview("A\t\tAda\t1 June")),
        outsider.post_call(Server.old_book.confirm("A\t\tAda\t1 June")),
        outsider.post_call(Server.post.due()),
        outsider.post_call(Server.post.mark_posted(due)),
      ] {
        expect reply.status() == 403
      }
    }

    tab = first.open_tab("/correspondents/{id}")
    expect tab.is_visible("Go to the first page")
    tab.visit("/letters")
    expect tab.is_visible("Go to the first page")
    tab.visit("/write-in")
    expect tab.is_visible("Go to the first page")
    tab.visit("/old-book")
    expect tab.is_visible("Go to the first page")

    renames(second, walter, "Walther")
    second.send(Server.requests.release(seen(second, walter)))
    expect seen(second, walter).value.status is :released
  })
}

test "a released name isn't in the way of another, but can't be corrected into a repeat"
    with scenarios {
  play(() => {
    master = guest_master()
    walter = writes_in(master, mrs_hale, "Walter", 5, 4)
    master.send(Server.requests.release(seen(master, walter)))
    joan = writes_in(master, mrs_hale, "Joan", 5, 4)
    expect renames(master, walter, "JOAN") fails e
      and e.message == "This correspondent already has that name on that date."
    renames(master, joan, "Walter")
    expect redates(master, writes_in(master, mrs_hale, "Walter", 5, 14), 5, 4) fails e
      and e.message == "Mrs Hale already has that name on that date, waiting or promised."
  })
}
