// An installer store that works out which of a customer's files are wrong from a short sketch, and
// serves only the replacements. NOTES.md lists the rules that must always hold.
import cores
import settings
import system
import server/config
import server/http
import server/saved_state
import ./access
import ./examples
import ./kits
import ./limits
import ./releases
import ./state { database, State }
import ./submissions
import ./uploads

// No route or job has another way to save a kit.
claim never uses State.add_kit except [submissions.answer]

fn add_routes(edit router: http.Router<Text>) {
  releases.add_routes(edit router)
  uploads.add_routes(edit router)
  examples.add_routes(edit router)
  submissions.add_routes(edit router)
  kits.add_routes(edit router)
  router.health("/healthz", () => true)
}

fn main() {
  system.private_file_modes()  // so that this machine's other users can't read what it saves
  host = settings.host("HOST") else "127.0.0.1"
  port = settings.port("PORT") else 8080
  callers = access.Callers.from_env()
  http_config = http.Config {
    max_body: 65_536,
    staff_role: access.release_role,
    logged_params: ["product", "version"],
  }

  // Check the settings first, since opening the data may upgrade it, and that can't be undone.
  http_config.validate(host)
  with saved_state.Store = database.open(limits.store_options) {
    cores.each(config.core_count(port), _ => {
      http.serve(
        host,
        port,
        http_config,
        request => callers.sign_in(request),
        http.coded_errors,
        add_routes,
        store: database.upkeep(),
      )
    })
  }
}
