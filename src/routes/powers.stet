// The routes for a client's powers of attorney.
import error
import json { Json }
import time { Date }
import server/http { Created, Reply, Request, Response, SignedIn }
import server/private_rows { Private }
import server/rules
import server/verbs { Verbs }
import ../access
import ../attorney { Power, Standing }
import ../people { Name, Stamp }
import ../state { database }
import ./paging { Listing, listing, Wanted }

pub fn add_routes(edit router: http.Router<Text>) {
  router.write("POST /clients/:client/powers", add)
  router.read("GET /clients/:client/powers", list)
  router.write("POST /clients/:client/powers/:id/revoke", revoke)
}

data NewPower is Json { signed_by: Name, valid_from: Date, valid_through: Date }

data PowerView is Json {
  id: Text,
  standing: Standing,
  signed_by: Text,
  valid_from: Date,
  valid_through: Date,
  recorded: Stamp,
  revoked: Stamp?,
}

fn view_of(id: Str, power: Power, now: Moment) -> PowerView {
  Power { signed_by, valid_from, valid_through, recorded, revoked } = power
  PowerView {
    id,
    standing: power.standing(now),
    signed_by,
    valid_from,
    valid_through,
    recorded,
    revoked,
  }
}

fn add(caller: SignedIn<Text>, request: Request, client: Str, new: NewPower) -> Response {
  database.write(request, caller, (state, tx) => {
    viewer = access.writer_for(state, tx, client, :record_power)
    NewPower { signed_by, valid_from, valid_through } = new
    if valid_through < valid_from {
      fail error.with_field(error.bad_request("can't be before valid_from"), "valid_through")
    }

    power = Power { signed_by, valid_from, valid_through, recorded: access.stamp(tx) }
    id = tx.new_id()
    state.powers.insert(viewer.key(id), Private(client, power))
    Created(view_of(id, power, tx.now)).respond()
  })
}

fn list(
  caller: SignedIn<Text>,
  request: Request,
  client: Str,
  wanted: Wanted,
) -> Listing<PowerView> {
  now = Clock.now()
  database.read(request, state => {
    viewer = access.viewer_for(state, caller, client)
    rows = state.powers.all().under(client)
    listing(
      rows.page(wanted.from, wanted.limit, ((_, id), row) => view_of(id, viewer.open(row), now))
    )
  })
}

// Revoking a power again succeeds, and keeps the first revocation's stamp. So a retry needs no
// idempotency key, and one is ignored, since the store may have no room to keep it.
fn revoke(caller: SignedIn<Text>, request: Request, client: Str, id: Str) -> Response {
  database.write(request, rules.caller(caller).ignore_idempotency_key(), (state, tx) => {
    viewer = access.writer_for(state, tx, client, :revoke_power)
    row = error.found(state.powers.get(viewer.key(id)))
    var power = copy viewer.open(row)
    if power.revoked is none {
      tx.allow_when_full()  // This may use the store's reserve, if the disk still takes writes.
      power.revoked = access.stamp(tx)
      state.powers.put(viewer.key(id), Private(client, power))
    }

    http.json_of(200, view_of(id, power, tx.now))
  })
}
