// Scenes run the real main on a simulated network, disk and clock.
import server/scenarios
import ../main

// Starts the server and runs a scene.
pub fn play(scene: fn()) { play_in("UTC0", scene) }

// The same, for a lab in another time zone.
pub fn play_in(zone: Str, scene: fn()) {
  settings: [Str] = [
    "TZ={zone}",
    "ADMIN_EMAIL=admin@example.com",
    "ADMIN_PASSWORD=a-password",
    "SMTP={scenarios.mail_relay_address("smtp")}",
    "MAIL_FROM=app@example.com",
    "SITE_URL=https://app.example",
  ]

  scenarios.run(main.main, settings: settings, scene)
}
