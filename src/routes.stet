// The server's routes.
import server/backend
import server/http
import ./account
import ./account_mail
import ./answering
import ./asking
import ./circles
import ./dates
import ./households
import ./letters
import ./listing
import ./mail_trouble
import ./matching
import ./notices
import ./parish
import ./people
import ./reminders
import ./reset
import ./roster
import ./state { database }

pub fn config() -> http.Config {
  http.Config {
    logged_params: ["id"],  // The log shows each mutation's id, so it mustn't be a secret.
  }
}

// A file's add_routes serves its queries and mutations.
pub fn add(edit router: backend.Router) {
  account.add_routes(edit router)
  answering.add_routes(edit router)
  asking.add_routes(edit router)
  circles.add_routes(edit router)
  dates.add_routes(edit router)
  households.add_routes(edit router)
  listing.add_routes(edit router)
  mail_trouble.add_routes(edit router)
  matching.add_routes(edit router)
  notices.add_routes(edit router)
  parish.add_routes(edit router)
  people.add_routes(edit router)
  reset.add_routes(edit router)
  roster.add_routes(edit router)
  backend.add_sign_out(edit router, database)
  router.background(() => account_mail.send_codes(database))
  router.background(() => account_mail.send_links(database))
  router.background(() => letters.send_all())
  router.background(() => reminders.find_all())
  router.background(() => reminders.send_all())
}

// Says who sent each request.
pub fn identify(request: backend.Credentials) -> backend.Identity {
  backend.identify(request, database.members())
}
