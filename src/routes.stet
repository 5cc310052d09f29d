// The server's routes.
import server/backend
import server/http
import server/jobs
import ./account
import ./account_mail
import ./answers
import ./correspondents
import ./emails
import ./feasts
import ./house_time
import ./limits
import ./old_book
import ./people
import ./post
import ./reading
import ./redating
import ./register
import ./reminders
import ./requests
import ./reset
import ./state { database }

// To keep one user from filling the server, add `calls_per_tenant` (`stet doc OVERLOAD`).
pub fn config() -> http.Config {
  http.Config {
    logged_params: ["id"],  // The log shows each mutation's id, so it mustn't be a secret.
  }
}

// The usual 2 MB wouldn't hold a paste of the longest lines in every script, or a large book's
// letters.
const long_bodies = http.Options { max_body: 16_000_000 }

// A file's add_routes serves its queries and mutations.
pub fn add(edit router: backend.Router) {
  account.add_routes(edit router)
  answers.add_routes(edit router)
  correspondents.add_routes(edit router)
  feasts.add_routes(edit router)
  house_time.add_routes(edit router)
  limits.add_routes(edit router)
  router.with(long_bodies, group => old_book.add_routes(edit group))
  people.add_routes(edit router)
  router.with(long_bodies, group => post.add_routes(edit group))
  reading.add_routes(edit router)
  redating.add_routes(edit router)
  register.add_routes(edit router)
  reminders.add_routes(edit router)
  requests.add_routes(edit router)
  reset.add_routes(edit router)
  backend.add_sign_out(edit router, database)
  router.background(() => account_mail.send_codes(database))
  router.background(() => account_mail.send_links(database))
  router.background(() => emails.send_all())
  router.background(() => jobs.every(database, "open the new year", 24h, house_time.open_new_year))
}

// Says who sent each request.
pub fn identify(request: backend.Credentials) -> backend.Identity {
  backend.identify(request, database.members())
}
