// A service that tracks guardians' consent and staff cover for school trips. Any number of copies
// can share the database. NOTES.md lists the rules that must always hold.

import cores
import keys
import settings
import system
import server/config
import server/db { Db }
import server/http
import ./access { Guardian, OwnChild }
import ./accounts
import ./approval
import ./database
import ./families
import ./history
import ./itinerary
import ./moving
import ./pupils
import ./ratios
import ./sharing
import ./staffing
import ./subgroups
import ./trips

// A guardian is let in only to the routes of families.stet.
claim never uses Guardian.of except [families.add_routes]

// A child's rows are read, or an answer is saved, only for that child's guardian.
claim before OwnChild.read(child, _, _) inside http.run_route { access.is_admitted(child) }

claim before OwnChild.read_page(child, _, _, _, _) inside http.run_route {
  access.is_admitted(child)
}

claim before families.save_answer(_, child, _, _, _, _) inside http.run_route {
  access.is_admitted(child)
}

claim before Guardian.children(guardian, _) inside http.run_route {
  any Guardian.of(_) returned caller { caller == guardian }
}

fn add_routes(edit router: http.Router<access.Bearer>) {
  accounts.add_routes(edit router)
  pupils.add_routes(edit router)
  ratios.add_routes(edit router)
  trips.add_routes(edit router)
  subgroups.add_routes(edit router)
  itinerary.add_routes(edit router)
  moving.add_routes(edit router)
  sharing.add_routes(edit router)
  families.add_routes(edit router)
  history.add_routes(edit router)
  staffing.add_routes(edit router)
  approval.add_routes(edit router)
  router.health("/healthz", () => true)
}

// HOSTS lists the names that the server answers to, and DATABASE_URL names the database.
pub fn main() {
  system.private_file_modes()  // so that this machine's other users can't read what it saves
  host = settings.host("HOST") else "127.0.0.1"
  port = settings.port("PORT") else 8080
  admin_token = Keys.get("ADMIN_TOKEN") else fail config.invalid("ADMIN_TOKEN", "it isn't set")
  if not keys.has_min_size(admin_token, 16) {
    fail config.invalid("ADMIN_TOKEN", "it's under 16 bytes, so it could be guessed")
  }

  // Checking the largest trip takes about 60 ms, and more for each of its duties that clashes with
  // another trip.
  http_config = http.Config { max_body: 65_536, cpu: 2s }

  // Check the settings first, since a migration can't be undone.
  http_config.validate(host)

  // Transactions behave as if they ran one at a time, across all copies of the server. So what a
  // handler has checked is still true when it commits.
  var opened = db.open_from_settings(db.all_serializable())
  opened.migrate<database.Migrations>()

  // Up to four cores serve requests. They share what's created above, and the database's
  // connections. Each has its own copy of anything that's created inside this call.
  cores.each(config.core_count(port), _ => {
    with Db = opened {
      http.serve(
        host,
        port,
        http_config,
        request => access.sign_in(request, admin_token),
        http.json_errors,
        add_routes,
      )
    }
  })
}
