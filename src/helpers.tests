// What the scenes share. main.tests has `play`, which starts the server for one, and
// book_helpers.tests is for tests that need no server.
//
// `Server.FILE.NAME(…)` makes the call that the page would. A client's `send` sends it and returns
// the result, or fails as it would on the page. `post_call` returns the whole reply.
import calls { Edit, Seen }
import test_tabs { BrowserTab }
import time { Date }
import server/scenarios {
  Checkpoint, Reply, TestClient, anonymous, as_user, becomes_true, checkpoint, kill, last_as_reply,
  start, wait,
}
import ../share/anniversary { Anniversary }
import ../share/correspondent { Correspondent }
import ../share/wording { Wording }
import ./account
import ./answers { Proposal }
import ./church_year { Feast }
import ./correspondents
import ./feasts
import ./limits { Limit }
import ./old_book
import ./people
import ./post { Letter }
import ./reading
import ./redating
import ./register
import ./requests { Asked }
import ./reset
import ./roles { Role }
import ./years { Year }

// Time.

pub fn date(text: Str) -> Date { Date.parse(text) else panic("that's not a date") }

// Stops the server until that day, and signs in again.
pub fn skip_to(day: Str) -> TestClient {
  kill()
  wait(date(day).start_of_day() + 9h - Clock.now())
  start([])
  wait(1m)
  guest_master()
}

pub fn today_at(master: TestClient) -> Date { master.send(Server.limits.list()).today }

// People.

pub fn guest_master() -> TestClient { signed_in("admin") }

// The settings in `play` add a guest master, who is `signed_in("admin")`.
pub fn signed_in(name: Str) -> TestClient {
  signing_in = Server.account.sign_in("{name}@example.com", "a-password")
  as_user(name).with_login(anonymous().post_call(signing_in))
}

pub fn joined(name: Str) -> TestClient {
  since = checkpoint()
  _ = post_join(name, none)
  as_user(name).with_login(post_join(name, mailed_code(name, since)))
}

pub fn post_join(name: Str, code: Text?) -> Reply {
  anonymous().post_call(Server.account.join(name, "{name}@example.com", "a-password", code))
}

// Returns someone whom the guest master has invited, and their account's id.
pub fn invited(name: Str, role: Role = :guest) -> (TestClient, Text) {
  (admin, since) = (signed_in("admin"), checkpoint())
  admin.send(Server.people.invite(name, "{name}@example.com", role))
  anonymous().send(Server.reset.set_password(mailed_code(name, since), "a-password"))
  (signed_in(name), account_id(admin, name))
}

pub fn account_id(staff: TestClient, name: Str) -> Text {
  everyone = staff.send(Server.people.list())
  copy (everyone.first_where(it => it.email == "{name}@example.com") else panic("not listed")).id
}

// Returns the code in the newest mail to them, which starts with that or with a link that ends in
// it.
pub fn mailed_code(name: Str, since: Checkpoint) -> Text {
  to_them: Text = "MAIL {name.lower_ascii()}@example.com"
  expect becomes_true(20s, () => not since.outgoing_calls(to_them).is_empty())
  line = copy last_as_reply(since.outgoing_calls(to_them)).body.lines()[0]
  Text(line.cut('#').1 else line)
}

pub const mrs_hale = Correspondent { name: "Mrs Hale", address: "2 Mill Lane" }
pub const mr_okoro = Correspondent { name: "Mr Okoro" }

pub fn correspondent_id(master: TestClient, who: Correspondent) -> Text {
  listed = master.send(Server.correspondents.list())
  copy (listed.first_where(it => it.name == who.name and it.address == who.address)
    else panic("not listed")).id
}

// What they do.

// Asks for a departed person, and returns the request's id.
pub fn asks(guest: TestClient, name: Str, month: Int, day: Int, days: Int = 1) -> Text {
  wording = Wording { name, intention: :departed }
  guest.send(Server.requests.ask(wording, Anniversary { month, day }, days))
}

pub fn proposal_for(master: TestClient, id: Str) -> Seen<Proposal> {
  queue = master.send(Server.answers.waiting())
  Seen.of((queue.first_where(it => it.proposal.asked.id == id) else panic("not waiting")).proposal)
}

pub fn accepts(master: TestClient, id: Str) -> Year {
  master.send(Server.answers.accept(proposal_for(master, id)))
}

// Has a request made and accepted, and returns its id.
pub fn promised(
  master: TestClient,
  guest: TestClient,
  name: Str,
  month: Int,
  day: Int,
  days: Int = 1,
) -> Text {
  id = asks(guest, name, month, day, days: days)
  _ = accepts(master, id)
  id
}

// Writes in a departed person, and returns the request's id.
pub fn writes_in(
  master: TestClient,
  who: Correspondent,
  name: Str,
  month: Int,
  day: Int,
  days: Int = 1,
) -> Text {
  wording = Wording { name, intention: :departed }
  _ = master.send(
    Server.correspondents.write_in(:typed(who), wording, Anniversary { month, day }, days)
  )
  copy (master.send(Server.register.entries()).last() else panic("it isn't in the book")).request_id
}

// Joins the lines, with a tab in place of each |.
pub fn pasted(lines: [Text]) -> Text { lines.join("\n").replace("|", "\t") }

pub const four_lines: List<Text> = [
  "Mrs Hale|2 Mill Lane|Walter|4 May|3",
  "Mr Okoro||Ada|5 may",
  "",
  "Mrs Hale|2 Mill Lane|Joan|29 February||Living",
]

pub fn confirms(master: TestClient, lines: [Text]) -> Int {
  master.send(Server.old_book.confirm(pasted(lines)))
}

pub fn renames(user: TestClient, id: Str, name: Str) {
  was = seen(user, id).value.wording
  _ = user.send(Server.requests.correct(id, Edit.of(was, Wording { ..was, name })))
}

// Opens the form, and saves it at once.
pub fn redates(master: TestClient, id: Str, month: Int, day: Int) {
  corrections = master.send(Server.requests.one(id)).corrections
  master.send(Server.redating.correct(id, corrections, Anniversary { month, day }))
}

// Returns how many remembrances moved.
pub fn bars(master: TestClient, day: Str, name: Str = "A feast") -> Int {
  master.send(Server.feasts.add([Feast { date: date(day), name }]))
}

// Returns how many remembrances moved.
pub fn sets_limit(master: TestClient, since: Str, names: Int) -> Int {
  master.send(Server.limits.set(Limit { since: date(since), names }))
}

pub fn marks(master: TestClient, letters: List<Letter>) -> List<Text> {
  master.send(Server.post.mark_posted(letters))
}

pub fn posts_all(master: TestClient) { expect marks(master, letters_due(master)).is_empty() }

// What they're shown or sent.

pub fn seen(reader: TestClient, id: Str) -> Seen<Asked> {
  Seen.of(reader.send(Server.requests.one(id)).followed.asked)
}

// A request's dates for each year, in words.
pub fn dates_of(reader: TestClient, id: Str) -> List<Text> {
  reader.send(Server.requests.one(id)).followed.years.map(year => year.dates.in_words())
}

pub fn listed(reader: TestClient, day: Date) -> List<Text> {
  lines = reader.send(Server.reading.list(day)).lines
  lines.map(line => "{line.spoken.name}, {line.day_of_run} of {line.days}")
}

// Each correspondent's name, address and number of promises.
pub fn all_correspondents(master: TestClient) -> List<Text> {
  master.send(Server.correspondents.list()).map(it => "{it.name}|{it.address}|{it.promises}")
}

pub fn letters_due(master: TestClient) -> List<Letter> { master.send(Server.post.due()) }

pub fn names_due(master: TestClient) -> List<Text> {
  letters_due(master).map(it => Text(it.to.name))
}

pub fn emails_to(name: Str, since: Checkpoint) -> List<Text> {
  since.outgoing_calls("MAIL {name}@example.com").map(call => call.body)
}

// Forms.

pub fn join_by_form(tab: BrowserTab, name: Str) {
  tab.click("Create an account")
  tab.type("Email", "{name}@example.com")
  tab.type("Name", name)
  tab.type("Password", "a-password")
  since = checkpoint()
  tab.click("Join")
  tab.type("Code", mailed_code(name, since))
  tab.click("Join")
}

pub fn sign_in_by_form(tab: BrowserTab, name: Str, password: Str) {
  tab.type("Email", "{name}@example.com")
  tab.type("Password", password)
  tab.click("Sign in")
}

pub fn fill_in(tab: BrowserTab, name: Str, day: Str, month: Str, days: Str) {
  tab.type("Name to be read", name)
  tab.type("Day", day)
  tab.type("Month", month)
  tab.type("Days in a row", days)
}
