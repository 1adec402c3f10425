// The server's routes.
import server/backend
import server/http
import ./absences
import ./account
import ./account_mail
import ./buildings
import ./center
import ./dispatch
import ./extra_hours
import ./flag_mail
import ./flags
import ./gap_mail
import ./handover
import ./handover_mail
import ./history
import ./keyholders
import ./notices
import ./outlook
import ./people
import ./refusal_mail
import ./reset
import ./state { database }
import ./watch_list

// To keep one user from filling the server, add `calls_per_tenant` (`stet doc OVERLOAD`).
pub fn config() -> http.Config {
  http.Config {
    logged_params: ["id"],  // The log shows each mutation's id, so it mustn't be a secret.
  }
}

// A file's add_routes serves its queries and mutations.
pub fn add(edit router: backend.Router) {
  absences.add_routes(edit router)
  account.add_routes(edit router)
  buildings.add_routes(edit router)
  center.add_routes(edit router)
  dispatch.add_routes(edit router)
  extra_hours.add_routes(edit router)
  flags.add_routes(edit router)
  handover.add_routes(edit router)
  history.add_routes(edit router)
  keyholders.add_routes(edit router)
  notices.add_routes(edit router)
  outlook.add_routes(edit router)
  people.add_routes(edit router)
  reset.add_routes(edit router)
  watch_list.add_routes(edit router)
  backend.add_sign_out(edit router, database)
  router.background(() => account_mail.send_links(database))
  router.background(() => flag_mail.send_queued())
  router.background(() => gap_mail.send_queued())
  router.background(() => handover_mail.send_queued())
  router.background(() => refusal_mail.send_queued())
}

// Says who sent each request.
pub fn identify(request: backend.Credentials) -> backend.Identity {
  backend.identify(request, database.members())
}
