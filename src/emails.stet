// Emails a guest when their request is answered, its dates move, or its promise is released. An
// email leaves out the name, since it may be read by others.
import smtp
import time { Date }
import server/backend { Tx }
import server/jobs
import server/mail
import ./book { Change }
import ./mail_settings { Mailer }
import ./state { database, Request, State }
import ./years { Year }

// A guest master often makes several changes in one sitting, and a guest needs only the outcome.
const settling_time = 15m

// Each job holds a request's id, which is also its owner.
data Emails {}

// Waiting jobs are saved under the queue's name, and would be left behind if that changed.
Emails is jobs.Queue { name = "letters" }

// Nobody is emailed about a correspondent's promise.
pub fn write_about(db: State, edit tx: Tx, request_id: Str) {
  if db.requests.get(request_id)?.asker is some(:correspondent(_)) { return }
  Emails {}.remove_for(edit tx, request_id)
  Emails {}.add(edit tx, request_id, request_id)
}

// Returns how many remembrances have moved.
pub fn write_about_moves(db: State, edit tx: Tx, changes: [Change]) -> Int {
  moves = changes.filter(change => is_move(db, change))
  for number in Set.of(moves.map(change => change.key.0)) {
    write_about(db, edit tx, db.promise(number).request_id)
  }

  moves.size
}

// A guest expects a year that they haven't been told of to be on its own date.
fn is_move(db: State, change: Change) -> Bool {
  (number, year) = change.key
  change.was is not none or change.now.first_day != db.promise(number).due_in(year)
}

// Runs until the server stops. account_mail.stet logs what's wrong with the settings.
pub fn send_all() {
  (mailer, site_url) = (mail_settings.mailer(), mail_settings.site_url()) catch _ { return }
  Emails {}.run_calls(database, :one_peer, job => {
    wait = job.added_at + settling_time - Clock.now()
    if wait > 0s { fail jobs.again_in(wait) }
    send(mailer, site_url, job.value)
  })
}

// The email says how things stand now, and isn't sent if the request or its guest has gone.
fn send(mailer: Mailer, site_url: Href, id: Str) {
  db = database.state()
  request = db.requests.get(id) else return
  :guest(user_id) = request.asker else return
  guest = database.members().get(user_id) else return
  if guest.disabled { return }

  address = smtp.Address.parse_international(guest.name) else return
  link: Href = "{site_url}/names/{id}"
  message = smtp.Mail {
    sender: smtp.Mailbox { name: "Remembrance Book", address: mailer.sender },
    to: [smtp.Mailbox { name: "", address }],
    subject: "Your remembrance for {request.anniversary.in_words()}",
    text: "{news(db, request, db.today(Clock.now())) else return}\n\n{link}\n",
  }

  with mail.Transport = mailer.relay { jobs.require_sent(mail.try_send("", message)) }
}

fn news(db: State, request: Request, today: Date) -> Text? {
  match request.answer {
    :waiting => none
    :declined => "We're sorry that we couldn't accept your request."
    :accepted(number) => {
      coming = years.of_promise(db, number, today).filter(year => year.progress is not :read)
      if db.promise(number).last_year is not none { return news_of_release(coming) }
      if coming.is_empty() { return none }
      "The name that you gave us will be read on:\n{listed(coming)}\n\nWe'll write again if a date moves."
    }
  }
}

// A release leaves only the remembrances that have begun.
fn news_of_release(unfinished: [Year]) -> Text {
  ended = "Our promise is released, and the name that you gave us will no longer be read each year."
  if unfinished.is_empty() { return ended }
  "{ended}\n\nThe days that have begun will be finished:\n{listed(unfinished)}"
}

fn listed(remembrances: [Year]) -> Text {
  remembrances.map(year => "- {year.dates.in_words()}").join("\n")
}
