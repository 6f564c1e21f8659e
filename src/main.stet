// A service that lines up a carnival parade. Any number of copies can share the database.
// NOTES.md has the rules that must always hold, and README.md says what checks each of them.

import cores
import keys
import settings
import system
import server/config
import server/db { Db, Tx }
import server/http
import ./access { Login, Role }
import ./accounts
import ./band_change
import ./database
import ./decisions
import ./editions
import ./groups
import ./marching_order
import ./parades
import ./requests { Request }
import ./standing

// Only these functions write. Before you add one, see that it keeps the accepted requests in
// agreement (src/proofs/agreement.stet).
claim never uses Db.write except [
  accounts.add_account,
  accounts.issue_token_or_lock_out,
  band_change.record,
  decisions.record,
  editions.record,
  groups.add_group,
  groups.change_group,
  groups.remove_group,
  parades.add_parade,
  parades.change_parade,
  requests.add_request,
  requests.withdraw,
]

// Only these give a request any status but pending.
claim never uses access.decidable_requests except [decisions.record]
claim never uses decisions.record except [decisions.accept, decisions.decline]

// Only a change to an entry moves a request to another band.
claim never uses access.movable_requests except [band_change.record]
claim never uses band_change.record except [groups.change_group]

// On every route, a request is only saved as accepted or refused if that's right for its parade's
// groups and accepted requests, as the same transaction has read them.
claim before decisions.record(_, _, request, status, refusal) inside db.change {
  status is :declined or any groups.by_seniority(_, parade) returned entered {
    parade == request.parade_id and any requests.accepted(_, same_parade) returned promised {
      same_parade == parade and decisions.is_justified(request, status, refusal, entered, promised)
    }
  }
}

// A decision is about a request as that transaction has read it, and never declines a promise.
claim before decisions.record(_, _, request, status, _) inside db.change {
  (any requests.find(_, _) returned found { found == request })
    and not (request.status is :accepted and status is :declined)
}

// A change of band is about a request as that transaction has read it. It never makes a promise or
// takes one back, and no refusal goes along.
claim before band_change.record(_, _, request, moved) inside db.change {
  (any requests.behind_own_band(_, _) returned found { found == request })
    and moved
      == Request { ..request, other_id: moved.other_id, status: moved.status, refusal: none }
    and if request.status is :accepted {
      moved.status is :accepted
    } else {
      moved.status is :pending
    }
}

// On every route, a promise only moves to another band if it can be kept there, along with the
// parade's other accepted requests as the same transaction has read them.
claim before band_change.record(_, _, _, moved) inside db.change {
  moved.status is :pending or any groups.by_seniority(_, parade) returned entered {
    parade == moved.parade_id and any requests.accepted(_, same_parade) returned promised {
      same_parade == parade and band_change.can_be_kept(moved.as_promise(), entered, promised)
    }
  }
}

// On every route, an edition is only saved if it's right for its parade's settings, groups and
// accepted requests, as the same transaction has read them.
claim before editions.record(_, _, id, _, drafted, _) inside db.change {
  any parades.find(_, sought) returned parade {
    sought == id and any groups.by_seniority(_, of_groups) returned entered {
      of_groups == id and any requests.accepted(_, of_requests) returned promised {
        of_requests == id and editions.is_fit_to_publish(drafted, parade, entered, promised)
      }
    }
  }
}

fn add_routes(edit router: http.Router<Login>) {
  accounts.add_routes(edit router)
  parades.add_routes(edit router)
  groups.add_routes(edit router)
  requests.add_routes(edit router)
  decisions.add_routes(edit router)
  marching_order.add_routes(edit router)
  editions.add_routes(edit router)
  standing.add_routes(edit router)
  router.health("/healthz", () => true)
}

// HOSTS lists the names that the server answers to, and DATABASE_URL names the database.
pub fn main() {
  system.private_file_modes()  // so that this machine's other users can't read what it saves
  host = settings.host("HOST") else "127.0.0.1"
  port = settings.port("PORT") else 8080
  marshal_token =
    Keys.get("MARSHAL_TOKEN") else fail config.invalid("MARSHAL_TOKEN", "it isn't set")
  if not keys.has_min_size(marshal_token, 16) {
    fail config.invalid("MARSHAL_TOKEN", "it's under 16 bytes, so it could be guessed")
  }

  http_config = http.Config { max_body: 65_536, staff_role: Int(Role.marshal) }

  // Check the settings first, since a migration can't be undone.
  http_config.validate(host)

  // Transactions behave as if they ran one at a time, across all copies of the server. So what a
  // handler has checked is still true when it commits.
  var opened = db.open_from_settings(db.all_serializable())
  opened.migrate<database.Migrations>()

  // Up to four cores serve requests. They share what's created above, and the database's
  // connections. Each has its own copy of anything that's created inside this call
  // (`stet doc SERVICE.cores`).
  cores.each(config.core_count(port), _ => {
    with Db = opened {
      http.serve(
        host,
        port,
        http_config,
        request => access.sign_in(request, marshal_token),
        http.json_errors,
        add_routes,
      )
    }
  })
}
