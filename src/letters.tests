import calls { Seen }
import server/scenarios { Checkpoint, checkpoint, kill, start, wait }
import ./account { joined }
import ./answers { guest_master, promised }
import ./feasts { bars }
import ./limits { sets_limit }
import ./main { play }
import ./requests { asks, seen }

fn letters_to(name: Str, since: Checkpoint) -> List<Text> {
  since.outgoing_calls("MAIL {name}@example.com").map(call => call.body)
}

test "an acceptance and the moves that follow it make one letter, without the name" with scenarios {
  play(() => {
    (master, ann) = (guest_master(), joined("ann"))
    since = checkpoint()
    id = promised(master, ann, "Edith", 5, 4)
    wait(10m)
    _ = bars(master, "2027-05-04")
    kill()
    start([])
    wait(1h)

    [letter] = letters_to("ann", since) else panic("there should be one letter")
    expect letter.lines()[1..4] == ["- 5 May 2027", "- 4 May 2028", "- 4 May 2029"]
    expect letter.contains("https://app.example/names/{id}") and not letter.contains("Edith")
  })
}

test "only the guest whose dates move is written to, whatever moves them" with scenarios {
  play(() => {
    (master, ann, bo) = (guest_master(), joined("ann"), joined("bo"))
    anns = promised(master, ann, "Edith", 5, 4)
    _ = promised(master, bo, "Walter", 5, 4)
    wait(1h)

    since = checkpoint()
    _ = sets_limit(master, "2027-04-01", 1)
    wait(1h)
    ann.send(Server.requests.release(seen(ann, anns)))
    wait(1h)
    expect letters_to("bo", since).map(it => Text(it.lines()[1]))
      == ["- 5 May 2027", "- 4 May 2027"]
    expect letters_to("ann", since).is_empty()
  })
}

test "a guest is told that a request was declined" with scenarios {
  play(() => {
    (master, ann) = (guest_master(), joined("ann"))
    since = checkpoint()
    master.send(Server.answers.decline(seen(master, asks(ann, "Rex", 5, 4)), ""))
    wait(1h)
    expect letters_to("ann", since).map(it => it.contains("couldn't accept")) == [true]
  })
}
