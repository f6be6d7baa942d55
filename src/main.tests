// Scenes run the real main on a simulated network, disk and clock. scenes.tests has their helpers.
import server/scenarios
import ./busy_hotel { busy_hotel }  // so that stet eval has it

// Starts the server, with a first admin and a mail relay, and runs a scene.
pub fn play(scene: fn()) {
  settings: [Str] = [
    "ADMIN_EMAIL=admin@example.com",
    "ADMIN_PASSWORD=a-password",
    "SMTP={scenarios.mail_relay_address("smtp")}",
    "MAIL_FROM=app@example.com",
    "SITE_URL=https://app.example",
  ]

  scenarios.run(main, settings: settings, scene)
}
