// Buys power cuts from a data center's tenants, so that cooling can be taken down for repair.
//
// The calculations use no storage: loads.stet finds what each zone has to cut, clearing.stet
// chooses a round's bids, awards.stet totals them by meter, parts.stet keeps what a meter won in
// each round, and payments.stet works out what that earned. state.stet has the stored data, and
// state/ has its rules by subject. access.stet says who may see what, privacy.stet proves what
// stays hidden, and the modules that `add_routes` names serve it all. checks.stet has the refusals
// that those share.

import cores
import settings
import system
import server/auth
import server/config
import server/http
import server/members
import server/private_rows
import server/saved_state
import ./access
import ./accounts
import ./auctions
import ./closing
import ./extending
import ./health
import ./meters
import ./offers
import ./privacy
import ./rounds
import ./settling
import ./state { admin_role, database, technician_role }

// A saved offer can only be read for the tenant who made it, and to close its round. That takes
// these claims and those in access.stet.
claim never uses private_rows.read_as except [access.viewer_for, access.writer_for, closing.close]
claim never uses private_rows.Private.read_for_index

fn add_routes(edit router: http.Router<Text>) {
  accounts.add_routes(edit router)
  meters.add_routes(edit router)
  auctions.add_routes(edit router)
  rounds.add_routes(edit router)
  extending.add_routes(edit router)
  offers.add_routes(edit router)
  settling.add_routes(edit router)
  closing.add_job(edit router)
  health.add_routes(edit router)
}

fn sign_in(request: http.SignInRequest) -> auth.SignIn<Text> {
  members.identify_caller(request, database.members())
}

// HOSTS lists the names that the server answers to, and DATA is the folder for its data.
fn main() {
  system.private_file_modes()  // so that this machine's other users can't read what it saves
  host = settings.host("HOST") else "127.0.0.1"
  port = settings.port("PORT") else 8080

  http_config = http.Config {
    max_body: 262_144,  // This has room for 1,000 limits.
    logged_params: ["id", "meter"],
    staff_role: technician_role,
  }

  // Check the settings first, since opening the data may upgrade it, and that can't be undone.
  http_config.validate(host)
  with saved_state.Store = database.open() {
    members.add_admin_from_env("ADMIN_NAME", "ADMIN_PASSWORD", database, admin_role)
    cores.each(config.core_count(port), _ => {
      http.serve(
        host,
        port,
        http_config,
        sign_in,
        http.coded_errors,
        add_routes,
        store: database.upkeep(),
      )
    })
  }
}
