// Scenes run the real main on a simulated network, disk and clock.
import server/scenarios
import ./helpers/accounts { joined }  // so that stet eval has it

// Put any settings that the server needs here, as in "LIMIT=5".
fn usual_settings() -> List<Text> {
  [
    "ADMIN_EMAIL=admin@example.com",
    "ADMIN_PASSWORD=a-password",
    "SMTP={scenarios.mail_relay_address("smtp")}",
    "MAIL_FROM=app@example.com",
    "SITE_URL=https://app.example",
  ]
}

// Starts the server and runs a scene.
pub fn play(scene: fn()) {
  scenarios.run(main, settings: usual_settings().map(it => it[..]), scene)
}

// The same on Saturday, January 9, 2027, with these files already on the disk.
pub fn play_in_january(files: [(Str, [u8])] = [], scene: fn()) {
  scenarios.run(
    main,
    autostart: false,
    settings: usual_settings().map(it => it[..]),
    files: files,
    () => {
      scenarios.move_clock(-scenarios.day * 51)
      scenarios.start([])
      scene()
    },
  )
}

// The same on a folder of test/, which holds the store that an earlier release saved in a scene.
pub fn play_on_older_store(folder: [(Str, [u8])], scene: fn()) {
  paths = folder.map(((name, _)) => "data/{name}")
  play_in_january(files: List.filled_by(folder.size, i => (paths[i][..], folder[i].1)), () => {
    // A scene numbers its calls, so the server has to forget those of the one that saved the files.
    scenarios.wait(30h)
    scene()
  })
}
