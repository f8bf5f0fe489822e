// Scenes run the real main on a simulated network, disk and clock.
import server/rules
import server/scenarios

fn with_mail() -> List<Text> {
  [
    "SMTP={scenarios.mail_relay_address("smtp")}",
    "MAIL_FROM=app@example.com",
    "SITE_URL=https://app.example",
  ]
}

fn with_organizer() -> List<Text> {
  with_mail() + ["ADMIN_EMAIL=organizer@example.com", "ADMIN_PASSWORD=a-password"]
}

// Starts the server and runs a scene.
pub fn play(scene: fn()) {
  settings = with_organizer()
  scenarios.run(main, settings: settings.map(setting => setting[..]), scene)
}

// Here a start with UPGRADE=1 finds the data as it was before living family answered requests.
pub fn play_with_upgrades(scene: fn()) {
  settings = with_organizer()
  scenarios.run(main_after_upgrade, settings: settings.map(setting => setting[..]), scene)
}

fn main_after_upgrade() -> u8 {
  if Env.get("UPGRADE") == "1" {
    make_data_old() catch _ { panic("the store didn't open") }
  }

  main()
}

fn make_data_old() {
  with saved_state.Store = database.open(state.store_options) {
    database.change(rules.no_caller(), (db, _) => db.has_told_living_family = false)
  }
}

pub fn play_with_no_organizer(scene: fn()) {
  settings = with_mail()
  scenarios.run(main, settings: settings.map(setting => setting[..]), scene)
}
