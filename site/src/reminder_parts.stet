// Tells the guest master what's left to do.
import ../../src/reminders { Reminders }

// Goes beside Requests in the navigation.
pub view WaitingCount() {
  live reminders = Server.reminders.current()

  if @reminders is some(Reminders { waiting, .. }) and waiting > 0 {
    <span class="badge primary count">"{waiting}"</span>
  }
}

pub view SetUpAlerts(reminders: Reminders) {
  if reminders.needs_zone {
    <p class="alert warning">
      <span>
        "The book's days turn at midnight UTC. "
        <a href="/settings">"Set the monastery's time zone"</a>
      </span>
    </p>
  }
  if reminders.year_without_feasts is some(year) {
    <p class="alert warning">
      <span>
        "Guests' dates for {year} are provisional. "
        <a href="/feasts?year={year}">"Enter the feasts for {year}"</a>
      </span>
    </p>
  }
}
