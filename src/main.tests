// Scenes run the real main on a simulated network, disk and clock. helpers/ has what they share.
import server/scenarios
import ./helpers/accounts { invited, signed_in }  // so that stet eval has them
import ./helpers/team { Team }                    // so that stet eval has it

// Starts a server with only its admin, and runs a scene. `stet eval` finds this by its signature,
// so it can't take anything else.
pub fn play(scene: fn()) { play_on([], scene) }

// The same, on a disk that already has these files.
pub fn play_on(files: [(Str, [u8])], scene: fn()) {
  settings: [Str] = [
    "ADMIN_EMAIL=admin@example.com",
    "ADMIN_PASSWORD=a-password",
    "SMTP={scenarios.mail_relay_address("smtp")}",
    "MAIL_FROM=app@example.com",
    "SITE_URL=https://app.example",
  ]

  scenarios.run(main, settings: settings, files: files, scene)
}

// Kills the server, and starts it again on what it had saved.
pub fn restart() {
  scenarios.kill()
  scenarios.start([])
}
