// Scenes run the real main on a simulated network, disk and clock. `stet eval src/main.stet` looks
// here for how to start one, so `play` can't be with the other helpers in testing/.
import server/scenarios
import ./testing/accounts { joined }  // so that stet eval has it
import ./testing/sample               // and this

// Starts the server and runs a scene.
pub fn play(scene: fn()) { play_in("UTC0", scene) }

// The same, for a lab in another time zone.
pub fn play_in(zone: Str, scene: fn()) {
  settings: [Str] = [
    "TZ={zone}",
    "ADMIN_EMAIL=admin@example.com",
    "ADMIN_PASSWORD=a-password",
    "SMTP={scenarios.mail_relay_address("smtp")}",
    "MAIL_FROM=app@example.com",
    "SITE_URL=https://app.example",
  ]

  scenarios.run(main, settings: settings, scene)
}
