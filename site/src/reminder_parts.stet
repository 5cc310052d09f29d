// Tells the guest master what's left to do.
import ../../share/dates
import ../../src/reminders { Reminders }

// Goes beside Requests in the navigation.
pub view WaitingCount() {
  live reminders = Server.reminders.current()

  if @reminders is some(Reminders { waiting, .. }) and waiting > 0 {
    <span class="badge primary count">"{waiting}"</span>
  }
}

pub view Alerts(reminders: Reminders) {
  if reminders.overdue is some(overdue) {
    <p class="alert danger">
      <span>
        "The book is too full. {overdue.count.with_noun("remembrance", "remembrances")} won't be over within a year, and may be put off again each New Year. The first is "
        <a href="/names/{overdue.request_id}">"due on {dates.long(overdue.due)}"</a>
        ". "
        <a href="/settings">"Allow more names in a day"</a>
      </span>
    </p>
  }
  if reminders.letters_due > 0 {
    <p class="alert">
      <span>
        "{reminders.letters_due.with_noun("correspondent is", "correspondents are")} due a letter. "
        <a href="/letters">"Print the letters"</a>
      </span>
    </p>
  }
  if reminders.needs_zone {
    <p class="alert warning">
      <span>
        "The book's days turn at midnight UTC. "
        <a href="/settings">"Set the monastery's time zone"</a>
      </span>
    </p>
  }
  if reminders.year_without_feasts is some(year) {
    <p class="alert warning">
      <span>
        "Guests' dates for {year} are provisional. "
        <a href="/feasts?year={year}">"Enter the feasts for {year}"</a>
      </span>
    </p>
  }
}
