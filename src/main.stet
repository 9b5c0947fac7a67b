// Mails library patrons when the next volume of a series that they follow is catalogued. NOTES.md
// lists the rules that must always hold, and state_rules.stet guards the stored data.

import cores
import settings
import system
import server/auth
import server/config
import server/http
import server/mail
import server/members
import server/saved_state
import ./accounts
import ./arrivals
import ./at_most_once
import ./catalog
import ./catch_up
import ./directory
import ./follows
import ./links
import ./mailer
import ./postbox { Postbox, postbox_from_settings, relay_from_settings }
import ./merging
import ./reports
import ./retries
import ./roles { admin_role, librarian_role }
import ./staff
import ./state { database }

// Records come in only by the script's route, through `accept`, which queues their notices' mail.
claim never uses arrivals.add_record except [catalog.accept]
claim never uses catalog.accept except [catalog.post_record]

// Only a try at a mail can requeue an unconfirmed notice, and `deliver` says when.
claim never uses state.Notice.requeue except [at_most_once.requeue]
claim never uses at_most_once.requeue except [mailer.deliver]

// Only the change at startup may move rows between series, and no route or job can make it.
claim never uses state.State.count_merge except [merging.merge_series]

// Only a start can begin or end catching up.
claim never uses state.State.set_catching_up except [catch_up.begin_or_end]

fn add_routes(edit router: http.Router<Text>, postbox: Postbox) {
  from postbox
  claim never uses merging.merge_series
  claim never uses catch_up.begin_or_end

  accounts.add_routes(edit router, postbox)
  catalog.add_routes(edit router)
  directory.add_routes(edit router)
  follows.add_routes(edit router)
  links.add_routes(edit router)
  mailer.add_routes(edit router, postbox)
  reports.add_routes(edit router)
  retries.add_routes(edit router)
  staff.add_routes(edit router)
  router.health("/healthz", () => true)
}

fn sign_in(request: http.SignInRequest) -> auth.SignIn<Text> {
  members.identify_caller(request, database.members())
}

const store_options = saved_state.Options {
  members: members.Options { names: :confirmed_emails },

  // A record's change has its series' key twice for each patron who was waiting.
  max_change_bytes: 512 << 20,
}

fn main() {
  system.private_file_modes()  // so that this machine's other users can't read what it saves
  host = settings.host("HOST") else "127.0.0.1"
  port = settings.port("PORT") else 8080
  http_config = http.Config { max_body: 65_536, staff_role: librarian_role }

  // Check the settings first, since opening the data may upgrade it, and that can't be undone.
  http_config.validate(host)
  _ = postbox_from_settings()
  is_catching_up = catch_up.is_on_in_settings()
  with saved_state.Store = database.open(store_options) {
    catch_up.begin_or_end(is_catching_up)
    merging.merge_series()
    members.add_admin_from_env("ADMIN_EMAIL", "ADMIN_PASSWORD", database, role: admin_role)
    cores.each(config.core_count(port), _ => {
      postbox = postbox_from_settings()
      named_admin = staff.named_admin_from_settings()
      with mail.Transport = relay_from_settings(), settings.Given = settings.give(named_admin) {
        http.serve(
          host,
          port,
          http_config,
          sign_in,
          http.coded_errors,
          router => add_routes(edit router, postbox),
          store: database.upkeep(),
        )
      }
    })
  }
}
