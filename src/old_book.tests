import tasks
import server/scenarios { TestClient }
import ./account { joined }
import ./answers { guest_master, promised }
import ./correspondents { everyone, mrs_hale, writes_in }
import ./limits { sets_limit }
import ./main { play }
import ./pasted_lines { pasted }
import ./people { invited }
import ./register
import ./requests { dates_of }

pub const four_lines: List<Text> = [
  "Mrs Hale|2 Mill Lane|Walter|4 May|3",
  "Mr Okoro||Ada|5 may",
  "",
  "Mrs Hale|2 Mill Lane|Joan|29 February||Living",
]

// What the preview says of each line that it mentions.
fn previews(master: TestClient, lines: [Text]) -> List<Text> {
  match master.send(Server.old_book.preview(pasted(lines))) {
    :faulty(faults) => faults.map(it => "{it.line}: {it.reason}")
    :too_full(fault) => ["{fault.line}: no room"]
    :fits(placed) => placed.map(it => "{it.line}: {it.first.in_words()}")
  }
}

pub fn confirms(master: TestClient, lines: [Text]) -> Int {
  master.send(Server.old_book.confirm(pasted(lines)))
}

fn in_book(master: TestClient) -> List<Text> {
  master.send(Server.register.entries()).map(it => "{it.name} for {it.guest}")
}

test "a paste is previewed, saved in its order, and then repeats the book" with scenarios {
  play(() => {
    master = guest_master()
    _ = sets_limit(master, "2027-04-01", 1)
    expect previews(master, four_lines)
      == ["1: 4–6 May 2027", "2: 7 May 2027", "4: 29 February 2028"]
    expect in_book(master).is_empty() and everyone(master).is_empty()

    expect confirms(master, four_lines) == 3
    expect in_book(master) == ["Walter for Mrs Hale", "Ada for Mr Okoro", "Joan for Mrs Hale"]
    expect everyone(master) == ["Mrs Hale|2 Mill Lane|2", "Mr Okoro||1"]
    expect previews(master, four_lines)
      == [1, 2, 4].map(line => "{line}: {correspondents.repeats_the_book}")
  })
}

test "every faulty line is reported, and then nothing is saved" with scenarios {
  play(() => {
    master = guest_master()
    lines: List<Text> = [
      "A||Walter|4 May", "A||Ada|30 February", "A||Joan|1 June|41", "A||...|1 June",
      "a||WALTER|4 May",
    ]
    expect previews(master, lines) == [
      "2: That month doesn't have that day.",
      "3: The days should be a number from 1 to 40.",
      "4: The name to be read needs a letter or digit, and can have up to 100 characters.",
      "5: This repeats line 1.",
    ]

    expect confirms(master, lines) fails e and e.message.contains("Line 2")
    expect in_book(master).is_empty() and everyone(master).is_empty()
  })
}

test "the first line that leaves the book too full is reported" with scenarios {
  play(() => {
    master = guest_master()
    _ = sets_limit(master, "2027-03-02", 1)
    lines = List.filled_by(each(10, 1_000), i => "A||Soul {i}|2 March|40")
    expect previews(master, lines) == ["10: no room"]
    expect confirms(master, lines) fails e and e.message.contains("Line 10: The book is too full")
    expect in_book(master).is_empty() and everyone(master).is_empty()
    expect confirms(master, lines[..9]) == 9
  })
}

test "1,000 lines are taken, and 1,001 are refused" with scenarios {
  set_time_limit(2m)
  play(() => {
    master = guest_master()
    lines = List.filled_by(
      1_001,
      i => "Sender {i / 2}||Soul {i}|{i % 28 + 1} {dates.month_name(i % 12 + 1)}",
    )
    expect previews(master, lines) fails e and e.message.contains("1,000 lines")
    expect confirms(master, lines) fails e and e.message.contains("1,000 lines")
    expect confirms(master, lines[..1_000]) == 1_000
    expect in_book(master) == List.filled_by(1_000, i => "Soul {i} for Sender {i / 2}")
  })
}

test "confirming checks again, and goes after whatever was accepted since the preview"
    with scenarios {
  play(() => {
    master = guest_master()
    _ = sets_limit(master, "2027-04-01", 1)
    lines: List<Text> = ["Mr Okoro||Ada|4 May", "Mrs Hale|2 Mill Lane|Walter|4 May"]
    expect previews(master, lines) == ["1: 4 May 2027", "2: 5 May 2027"]
    _ = promised(master, joined("ann"), "Edith", 5, 4)
    _ = writes_in(master, mrs_hale, "Walter", 5, 4)
    expect confirms(master, lines) fails e and e.message.contains("Line 2")
    expect confirms(master, lines[..1]) == 1
    expect master.send(Server.register.entries())
        .map(it => "{it.name} {dates_of(master, it.request_id)[0]}")
      == ["Edith 4 May 2027", "Walter 5 May 2027", "Ada 6 May 2027"]
  })
}

test "of two guest masters who confirm the same lines at once, one is refused" with scenarios {
  play(() => {
    masters = [guest_master(), invited("bo", :guest_master).0]
    simulate(only: [], () => {
      replies =
        tasks.map_index(2, i => masters[i].post_call(Server.old_book.confirm(pasted(four_lines))))
      expect replies.count(reply => reply.status() == 200) == 1
      expect replies.count(reply => reply.contains("already has that name")) == 1
    })

    expect everyone(masters[0]) == ["Mrs Hale|2 Mill Lane|2", "Mr Okoro||1"]
  })
}

test "a paste is saved whole or not at all, even if the server crashes or its disk fails"
    with scenarios {
  play(() => {
    master = guest_master()
    same_call = master.with_header("idempotency-key", "k1")
    _ = simulate(() => same_call.post_call(Server.old_book.confirm(pasted(four_lines))))
    expect (in_book(master).size, everyone(master).size) is (0, 0) | (3, 2)
    expect confirms(same_call, four_lines) == 3
    expect in_book(master) == ["Walter for Mrs Hale", "Ada for Mr Okoro", "Joan for Mrs Hale"]
  })
}
