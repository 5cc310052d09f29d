import calls { Seen }
import server/scenarios {
  Checkpoint, PeerResponse, TestClient, checkpoint, kill, set_peer, start, wait,
}
import ./answers
import ./feasts
import ./helpers {
  asks, bars, confirms, date, dates_of, emails_to, guest_master, invited, joined, mrs_hale,
  promised, redates, seen, sets_limit, skip_to, writes_in,
}
import ./histories { Few, History, Made, act, begin, reader_of }
import ./house_time
import ./limits
import ./main { play }
import ./people
import ./requests

const released =
  "Our promise is released, and the name that you gave us will no longer be read each year."

test "an acceptance and the moves that follow it make one email, without the name" with scenarios {
  play(() => {
    (master, ann) = (guest_master(), joined("ann"))
    since = checkpoint()
    id = promised(master, ann, "Edith", 5, 4)
    wait(10m)
    _ = bars(master, "2027-05-04")
    kill()
    start([])
    wait(1h)

    [email] = emails_to("ann", since) else panic("there should be one email")
    expect email.lines()[1..4] == ["- 5 May 2027", "- 4 May 2028", "- 4 May 2029"]
    expect email.contains("https://app.example/names/{id}") and not email.contains("Edith")
  })
}

test "only the guest whose dates move is told of a move, whatever moves them" with scenarios {
  play(() => {
    (master, ann, bo) = (guest_master(), joined("ann"), joined("bo"))
    anns = promised(master, ann, "Edith", 5, 4)
    _ = promised(master, bo, "Walter", 5, 4)
    wait(1h)

    since = checkpoint()
    _ = sets_limit(master, "2027-04-01", 1)
    wait(1h)
    expect emails_to("ann", since).is_empty()
    ann.send(Server.requests.release(seen(ann, anns)))
    wait(1h)
    expect emails_to("bo", since).map(it => Text(it.lines()[1])) == ["- 5 May 2027", "- 4 May 2027"]
    expect emails_to("ann", since).map(it => Text(it.lines()[0])) == [released]
  })
}

test "a guest is told that a request was declined" with scenarios {
  play(() => {
    (master, ann) = (guest_master(), joined("ann"))
    since = checkpoint()
    master.send(Server.answers.decline(seen(master, asks(ann, "Rex", 5, 4)), ""))
    wait(1h)
    expect emails_to("ann", since).map(it => it.contains("couldn't accept")) == [true]
  })
}

test "a released promise gets a last email, whoever releases it" with scenarios {
  play(() => {
    (master, ann) = (guest_master(), joined("ann"))
    id = promised(master, ann, "Edith", 5, 4)
    wait(1h + 15m)

    since = checkpoint()
    releaser = if each(true, false) { master } else { ann }
    releaser.send(Server.requests.release(seen(releaser, id)))
    wait(14m)
    expect emails_to("ann", since).is_empty()
    wait(46m)
    expect emails_to("ann", since).size == 1
    expect emails_to("ann", since)[0].lines() == [released, "", "https://app.example/names/{id}"]
  })
}

test "the email about a release gives the days that have begun, unless they're over"
    with scenarios {
  play(() => {
    (master, ann) = (guest_master(), joined("ann"))
    id = promised(master, ann, "Edith", 3, 2, days: 3)
    day_of_march = each(2..6)
    wait((day_of_march - 1) * 24h)

    since = checkpoint()
    master.send(Server.requests.release(seen(master, id)))
    wait(1h)
    unfinished = if day_of_march <= 4 {
      "The days that have begun will be finished:\n- 2–4 March 2027\n\n"
    } else {
      ""
    }

    expect emails_to("ann", since).map(it => it.lines().join("\n"))
      == ["{released}\n\n{unfinished}https://app.example/names/{id}"]
  })
}

test "the email about a release replaces one that's waiting, and a disabled guest gets neither"
    with scenarios {
  play(() => {
    (master, (ann, anns_id)) = (guest_master(), invited("ann"))
    (since, is_disabled) = (checkpoint(), each(false, true))
    id = promised(master, ann, "Edith", 5, 4)
    wait(5m)
    if is_disabled { master.send(Server.people.set_disabled(anns_id, true)) }
    master.send(Server.requests.release(seen(master, id)))
    wait(14m)
    expect emails_to("ann", since).is_empty()
    wait(1h)
    expect emails_to("ann", since).size == if is_disabled { 0 } else { 1 }
    expect emails_to("ann", since).all(it => it.starts_with(released))
  })
}

test "a release has the last word, even if the email before it is still on its way" with scenarios {
  play(() => {
    (master, ann) = (guest_master(), joined("ann"))
    id = promised(master, ann, "Edith", 5, 4)
    set_peer("smtp", each(PeerResponse.slow(20s), PeerResponse.stall, PeerResponse.down))
    wait(15m + 10s)
    master.send(Server.requests.release(seen(master, id)))
    wait(1m)

    since = checkpoint()
    set_peer("smtp", :ok)
    wait(1h)
    expect emails_to("ann", since).map(it => Text(it.lines()[0])) == [released]
  })
}

// Lets the emails go, and reads the last about each promise.
fn check_last_emails(promises: [Made], since: Checkpoint) {
  wait(1h)
  for made in promises {
    guest = made.guest else {
      expect not since.outgoing_calls("MAIL").any(call => call.body.contains(made.id))
      continue
    }

    emails = emails_to(guest.name, since)
    last = emails.last_where(it => it.contains(made.id)) else panic("the guest never heard")
    kept = dates_of(reader_of(made), made.id).map(dates => "- {dates}")
    for line in last.lines() {
      if line.contains(" 20") { expect kept.has(line) }
    }

    expect last.contains("is released") == made.is_released
    expect last.contains("write again") == not made.is_released
  }
}

// An email that's still waiting tells of later moves too, which would hide a change that sends
// none. So each history is also tried with a wait after every action.
test "whatever is done, the last email about a promise gives only days on which it's kept" (
  history: History,
) with scenarios {
  set_time_limit(3m)
  for is_patient in [false, true] {
    play(() => {
      since = checkpoint()
      var promises = begin(history.first)
      for action in history.actions {
        if is_patient { check_last_emails(promises, since) }
        act(edit promises, action)
      }

      check_last_emails(promises, since)
    })
  }
}

fn days_given(email: Str) -> List<Text> {
  email.lines().filter_map(line => line.strip_prefix("- ").map(days => Text(days)))
}

test "a lower limit emails each guest whom it moves once, and setting it again emails nobody"
    with scenarios {
  play(() => {
    master = guest_master()
    _ = writes_in(master, mrs_hale, "Walter", 5, 4)
    _ = promised(master, joined("ann"), "Edith", 5, 4)
    _ = promised(master, joined("bo"), "Tom", 5, 4)
    wait(1h)

    since = checkpoint()
    expect sets_limit(master, "2027-04-01", 1) == 6
    wait(1h)
    expect since.outgoing_calls("MAIL").size == 2
    expect emails_to("ann", since).map(days_given) == [["5 May 2027", "5 May 2028", "5 May 2029"]]
    expect emails_to("bo", since).map(days_given) == [["6 May 2027", "6 May 2028", "6 May 2029"]]

    expect sets_limit(master, "2027-04-01", 1) == 0
    wait(1h)
    expect since.outgoing_calls("MAIL").size == 2
  })
}

test "a guest is told of a year that the daily job adds off its date, and of no other"
    with scenarios {
  play(() => {
    master = guest_master()
    _ = promised(master, joined("ann"), "Edith", 5, 4)
    _ = promised(master, joined("bo"), "Tom", 5, 4)
    _ = sets_limit(master, "2029-06-01", 1)
    wait(1h)

    since = checkpoint()
    _ = skip_to("2027-12-31")
    wait(date("2028-01-03").start_of_day() - Clock.now())
    expect emails_to("bo", since).map(days_given) == [["4 May 2028", "4 May 2029", "5 May 2030"]]
    expect emails_to("ann", since).is_empty()
  })
}

// It's ten o'clock on 1 January 2028 in Auckland, and the daily job is three hours off.
fn new_year_in_auckland() -> TestClient {
  guest_master().send(Server.house_time.set_zone("Pacific/Auckland"))
  wait(1h)
  master = skip_to("2027-12-31")
  wait(12h)
  master
}

test "a feast that moves a year as it adds it counts that move, and the guest is told"
    with scenarios {
  play(() => {
    _ = promised(guest_master(), joined("ann"), "Edith", 5, 4)
    (master, since) = (new_year_in_auckland(), checkpoint())
    expect bars(master, "2030-05-04") == 1
    wait(30h)
    expect emails_to("ann", since).map(days_given) == [["4 May 2028", "4 May 2029", "5 May 2030"]]
  })
}

test "a correction that leaves the days alone is emailed only if it adds a year off its date"
    with scenarios {
  play(() => {
    office = guest_master()
    _ = sets_limit(office, "2029-06-01", 1)
    for year in 2027..=2029 { _ = bars(office, "{year}-05-04") }

    // Rex is in Edith's way only in 2030, and only if he has 5 May.
    rexs_day = each(5, 6)
    _ = writes_in(office, mrs_hale, "Rex", 5, rexs_day)
    edith = promised(office, joined("ann"), "Edith", 5, 4)
    (master, since) = (new_year_in_auckland(), checkpoint())
    redates(master, edith, 5, 5)
    wait(30h)
    expect emails_to("ann", since).map(days_given)
      == if rexs_day == 5 { [["5 May 2028", "5 May 2029", "6 May 2030"]] } else { [] }
  })
}

// Each of these adds the new year, if it's the first change to the book since New Year.
type Opener =
  | daily_job
  | add_feast
  | remove_feast
  | set_limit
  | cancel_limit
  | accept
  | write_in
  | paste
  | release
  | correct_date

// Returns the count of moves, if the guest master is shown one.
fn open_year(master: TestClient, opener: Opener, id: Str, day: Few) -> Int? {
  match opener {
    :daily_job => {}
    :add_feast => return bars(master, "2030-05-0{day}")
    :remove_feast => {
      feast = master.send(Server.feasts.of_year(2029)).entered[0]
      return master.send(Server.feasts.remove(Seen.of(feast)))
    }
    :set_limit => return sets_limit(master, "2030-05-0{day}", 1)
    :cancel_limit => {
      limit = master.send(Server.limits.list()).coming[0]
      return master.send(Server.limits.cancel(Seen.of(limit)))
    }
    :accept => _ = promised(master, master, "Rex", 5, day)
    :write_in => _ = writes_in(master, mrs_hale, "Rex", 5, day)
    :paste => _ = confirms(master, ["Mrs Hale||Rex|{day} May"])
    :release => master.send(Server.requests.release(seen(master, id)))
    :correct_date => redates(master, id, 5, day)
  }

  none
}

// Each is a day of May and a number of days.
type Crowd = List<(Few, Few)> where 1 <= it.size <= 3

test "whatever adds a year, a guest hears exactly if it's off its date or another has moved" (
  crowd: Crowd,
  opener: Opener,
  day: Few,
) with scenarios {
  set_time_limit(3m)
  play(() => {
    (office, ann) = (guest_master(), joined("ann"))
    _ = (bars(office, "2029-05-02"), sets_limit(office, "2028-06-01", 2))
    _ = sets_limit(office, "2029-06-01", 1)
    var ids: List<Text> = [promised(office, ann, "Edith", 5, 3)]
    for i, (due, days) in crowd {
      ids.push(promised(office, ann, "Soul {i}", 5, due, days: days))
    }

    (master, since) = (new_year_in_auckland(), checkpoint())
    before = ids.map(id => dates_of(master, id))
    counted = open_year(master, opener, ids[1], day)
    wait(30h)

    var all_moves = 0
    for i, id in ids {
      followed = master.send(Server.requests.one(id)).followed
      moves = followed.years.count(it => match before[i].get(it.year - 2027) {
        some(was) => it.dates.in_words() != was
        none => it.dates.first != followed.asked.anniversary.in_year(it.year)
      })

      coming = dates_of(master, id)[1..].list()
      is_told = moves > 0 or followed.asked.status is :released
      expect emails_to("ann", since).filter(it => it.contains(id)).map(days_given)
        == if is_told { [coming] } else { [] }
      all_moves += moves
    }

    expect counted is none or counted == all_moves
  })
}
