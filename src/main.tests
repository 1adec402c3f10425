// Scenes run the real main on a simulated network, disk and clock. helpers/ has what they share,
// and buildings.tests has examples. To try one with no test:
//
//     stet eval src/main.stet 'mill_with_sunday_gaps().called()'
import server/scenarios
import ./helpers/accounts { invited, signed_in }                  // so that stet eval has them
import ./helpers/set_ups { mill_with_sunday_gaps, town_of_four }  // so that stet eval has them

// Starts the server and runs a scene. `stet eval` only finds this if it has no other parameter.
pub fn play(scene: fn()) { play_beside(scenarios.no_other_programs, scene) }

// The same, for a scene that runs other programs too. Put any settings that the server needs here,
// as in "LIMIT=5".
pub fn play_beside(other_programs: concurrent fn(Str) -> u8, scene: fn()) {
  settings: [Str] = [
    "ADMIN_EMAIL=admin@example.com",
    "ADMIN_PASSWORD=a-password",
    "SMTP={scenarios.mail_relay_address("smtp")}",
    "MAIL_FROM=app@example.com",
    "SITE_URL=https://app.example",
  ]

  scenarios.run(main, settings: settings, other_programs: other_programs, scene)
}
