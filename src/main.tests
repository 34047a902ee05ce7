// Scenes run the real main on a simulated network, disk and clock. kit.tests has examples.
import server/scenarios { move_clock, start, write_file }
import ./account { joined }  // so that stet eval has it

// Starts the server and runs a scene. `stet eval src/main.stet` runs its lines in this too, so give
// it no other parameter.
pub fn play(scene: fn()) { scenarios.run(main, settings: test_settings(), scene) }

// The same, with these files in the data folder, and a clock that has moved on this far.
pub fn play_on_data(files: [(Str, [u8])], delay: Duration, scene: fn()) {
  scenarios.run(main, autostart: false, settings: test_settings(), () => {
    for (name, contents) in files { write_file("data/{name}", contents) }
    move_clock(delay)
    start([])
    scene()
  })
}

// Put any settings that the server needs here, as in "LIMIT=5".
fn test_settings() -> List<Text> {
  [
    "ADMIN_EMAIL=admin@example.com",
    "ADMIN_PASSWORD=a-password",
    "SMTP={scenarios.mail_relay_address("smtp")}",
    "MAIL_FROM=app@example.com",
    "SITE_URL=https://app.example",
  ]
}
