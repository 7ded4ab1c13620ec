// Scenes run the real main on a simulated network, disk and clock.
import server/scenarios
import ./helpers/household { invited, joined }  // `joined` is for stet eval.

// Runs a scene in a household that has its first organizer, and Maya to answer.
pub fn play(scene: fn()) {
  play_on_new_server(() => {
    _ = invited("Maya", :answer)
    scene()
  })
}

pub fn play_on_new_server(scene: fn()) {
  settings: [Str] = [
    "ADMIN_EMAIL=admin@example.com",
    "ADMIN_PASSWORD=a-password",
    "SMTP={scenarios.mail_relay_address("smtp")}",
    "MAIL_FROM=app@example.com",
    "SITE_URL=https://app.example",
  ]

  scenarios.run(main, settings: settings, scene)
}
