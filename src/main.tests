// Scenes run the real main on a simulated network, disk and clock. scenes.tests has the steps that
// they share, and desk.tests has examples.
import server/members
import server/private_rows { Private }
import server/scenarios
import ./account { joined }  // so that stet eval has it
import ./drill { Details, Drill }
import ./roles { Role }
import ./script { Script }

// Put any settings that the server needs here, as in "LIMIT=5".
fn with_settings(run: fn([Str])) {
  run([
    "ADMIN_EMAIL=admin@example.com",
    "ADMIN_PASSWORD=a-password",
    "SMTP={scenarios.mail_relay_address("smtp")}",
    "MAIL_FROM=app@example.com",
    "SITE_URL=https://app.example",
  ])
}

// Starts the server and runs a scene.
pub fn play(scene: fn()) {
  with_settings(settings => scenarios.run(main, settings: settings, scene))
}

// The same, with an open drill whose id is "old". An earlier release might have published it, so
// its script isn't proofread.
pub fn play_with_old_drill(written: Script, scene: fn()) {
  with_settings(settings => scenarios.run(() => main_after(written), settings: settings, scene))
}

fn main_after(written: Script) -> u8 {
  with saved_state.Store = database.open(state.store_options) {
    members.add_admin_from_env_with(
      "ADMIN_EMAIL",
      "ADMIN_PASSWORD",
      database,
      Role.admin.rank(),
      (draft, admin) => {
        details = Details { title: "Old", briefing: "", feedback: :at_the_end }
        draft.state.drills.insert("old", Drill { details, author_id: admin.id, status: :open })
        draft.state.scripts.insert("old", Private("old", written))
      },
    )
  }

  main()
}
