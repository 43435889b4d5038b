// Scenes run the real main on a simulated network, disk and clock.
import server/scenarios
import ./account { joined }  // so that stet eval has it
import ./relay

// Starts the server and runs a scene.
pub fn play(scene: fn()) { scenarios.run(main, settings: usual_settings(), scene) }

// The same, with a relay that the scene can switch to. The test has to provide `relay.Relay`.
pub fn play_with_relay(scene: fn()) {
  scenarios.run(main, settings: usual_settings(), beside: relay.serve, scene)
}

fn usual_settings() -> List<Text> {
  [
    "ADMIN_EMAIL=admin@example.com",
    "ADMIN_PASSWORD=a-password",
    "SMTP={scenarios.mail_relay_address("smtp")}",
    "MAIL_FROM=app@example.com",
    "SITE_URL=https://app.example",
  ]
}
