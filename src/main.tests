// Scenes run the real main on a simulated network, disk and clock.
import server/scenarios
import ./helpers/accounts { joined }  // so that stet eval has it

// Put any settings that the server needs here, as in "LIMIT=5".
fn usual_settings() -> List<Text> {
  [
    "ADMIN_EMAIL=admin@example.com",
    "ADMIN_PASSWORD=a-password",
    "SMTP={scenarios.mail_relay_address("smtp")}",
    "MAIL_FROM=app@example.com",
    "SITE_URL=https://app.example",
  ]
}

// Starts the server and runs a scene.
pub fn play(scene: fn()) {
  scenarios.run(main, settings: usual_settings().map(it => it[..]), scene)
}

// The same on Saturday, January 9, 2027, with these files already on the disk.
pub fn play_in_january(files: [(Str, [u8])] = [], scene: fn()) {
  scenarios.run(
    main,
    autostart: false,
    settings: usual_settings().map(it => it[..]),
    files: files,
    () => {
      scenarios.move_clock(-scenarios.day * 51)
      scenarios.start([])
      scene()
    },
  )
}
