// Scenes run the real main on a simulated network, disk and clock.
import server/scenarios

fn with_mail() -> List<Text> {
  [
    "SMTP={scenarios.mail_relay_address("smtp")}",
    "MAIL_FROM=app@example.com",
    "SITE_URL=https://app.example",
  ]
}

// Starts the server and runs a scene.
pub fn play(scene: fn()) {
  settings = with_mail() + ["ADMIN_EMAIL=organizer@example.com", "ADMIN_PASSWORD=a-password"]
  scenarios.run(main, settings: settings.map(setting => setting[..]), scene)
}

pub fn play_with_no_organizer(scene: fn()) {
  settings = with_mail()
  scenarios.run(main, settings: settings.map(setting => setting[..]), scene)
}
