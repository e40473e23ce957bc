// Tells a booting device how far along it is, from its stages' weights and the timings of
// comparable past runs. Any number of copies can share the database. NOTES.md lists the rules that
// must always hold.

import cores
import settings
import system
import server/api_keys_sql
import server/config
import server/db { Db }
import server/http
import server/members
import server/session { Sessions }
import server/session_sql
import ./access
import ./configs
import ./database
import ./devices
import ./estimates
import ./operators
import ./planning
import ./reports
import ./retries
import ./runs
import ./searches { Searches }
import ./starts

// Apart from the library, only these functions write to the database. The first three write runs,
// and the claims on them would miss a fourth.
claim never uses Db.write except [
  planning.insert_run,
  runs.save_run,
  runs.save_shown,
  configs.save_config,
  devices.add_device,
]

claim never uses planning.insert_run except [starts.save_once]
claim never uses starts.save_once except [starts.plan_and_save]
claim never uses starts.plan_and_save except [starts.start_run]
claim never uses runs.save_run except [reports.report_stage, retries.record_retry]
claim never uses runs.save_shown except [estimates.show]

// A run has just the facts, config and device of the request that started it. These go from what
// the library read to what's inserted, so they cover whatever a route puts in between.
claim before planning.plan_run(_, _, new) inside http.run_route {
  http.has_read<planning.NewRun> called
    and every http.has_read<planning.NewRun>(_, _, sent) returned _ { sent == new }
}

claim before planning.plan_run(_, device, _) inside http.run_route {
  last api_keys_sql.device_of(_) returned id and id.to_int() == device.id
}

claim before planning.insert_run(_, _, run, _) inside http.run_route {
  last planning.plan_run(_, _, _) returned planned and identical(run, planned)
}

claim before planning.insert_run(_, device, _, _) inside http.run_route {
  last api_keys_sql.lock_device(_, _) returned id and id.to_int() == device.id
}

// One start saves at most one run. A run is only added in a transaction, and a request begins no
// other once it has tried to add one. `starts.plan_and_save` has the claim on the transaction
// itself.
claim before planning.insert_run(_, _, _, _) inside db.transaction { true }
claim before db.transaction(_) inside http.run_route { not planning.insert_run called }

fn add_routes(edit router: http.Router<Text>) {
  operators.add_routes(edit router)
  devices.add_routes(edit router)
  configs.add_routes(edit router)
  starts.add_routes(edit router)
  reports.add_routes(edit router)
  retries.add_routes(edit router)
  estimates.add_routes(edit router)
  router.health("/healthz", () => true)
}

// HOSTS lists the names that the server answers to, and DATABASE_URL names the database.
pub fn main() {
  system.private_file_modes()  // so that this machine's other users can't read what it saves
  session.bearer_only()
  host = settings.host("HOST") else "127.0.0.1"
  port = settings.port("PORT") else 8080
  http_config = http.Config { max_body: 65_536, staff_role: access.admin_role }

  // Check the settings first, since a migration can't be undone.
  http_config.validate(host)

  // Each new run reads the table that every other boot is writing, so serializable transactions
  // keep conflicting when a fleet boots at once. A handler that reads and then writes has to lock
  // its row.
  var opened = db.open_from_settings(db.all_read_committed())
  opened.migrate<database.Migrations>()
  with Db = opened {
    members.add_admin_from_env("ADMIN_NAME", "ADMIN_PASSWORD", database.accounts, access.admin_role)
  }

  with Searches = searches.Recent() {
    cores.each(config.core_count(port), _ => {
      with Db = opened, Sessions = session_sql.in_db() {
        http.serve(host, port, http_config, access.sign_in, http.json_errors, add_routes)
      }
    })
  }
}
