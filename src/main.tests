// Scenes run the real main on a simulated network, disk and clock.
import server/rules
import server/scenarios
import ./helpers { joined }  // so that stet eval has it

// Starts the server and runs a scene. It begins on Monday 1 March 2027, at 09:00 UTC.
pub fn play(scene: fn()) {
  settings: [Str] = [
    "ADMIN_EMAIL=admin@example.com",
    "ADMIN_PASSWORD=a-password",
    "SMTP={scenarios.mail_relay_address("smtp")}",
    "MAIL_FROM=app@example.com",
    "SITE_URL=https://app.example",
  ]

  scenarios.run(
    main,
    settings: settings,
    other_programs: _ => forget_inviters() catch _ { 1 },
    scene,
  )
}

// Leaves the unused invitations as an earlier release saved them, with no senders.
pub fn age_invitations() {
  scenarios.kill()
  expect scenarios.run_command("", program: "forget_inviters").exit_code == 0
  scenarios.start([])
}

fn forget_inviters() -> u8 {
  with saved_state.Store = database.open(state.store_options) {
    database.change(rules.no_caller(), (db, _) => {
      for id in db.inviters.all().keys() { db.inviters.remove(id) }
    })
  }

  0
}
