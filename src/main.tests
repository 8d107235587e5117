// Scenes run the real main on a simulated network, disk and clock.
import server/scenarios
import ./helpers/team { invited }  // so that stet eval has it

// Starts the server with its first admin and a fake mail relay, and runs a scene.
pub fn play(scene: fn()) {
  play_beside(scenarios.no_service, scenarios.mail_relay_address("smtp"), scene)
}

// The same, with a service of the test's own, and the address of a mail relay.
pub fn play_beside(service: concurrent fn(), relay: Str, scene: fn()) {
  settings: [Str] = [
    "ADMIN_EMAIL=admin@example.com",
    "ADMIN_PASSWORD=a-password",
    "SMTP={relay}",
    "MAIL_FROM=app@example.com",
    "SITE_URL=https://app.example",
  ]

  scenarios.run(main, settings: settings, beside: service, scene)
}
