// The routes that lodge declarations, and read what was lodged.
import error
import format
import json { Json }
import server/http { Created, Reply, Request, Response, SignedIn }
import server/verbs { Verbs }
import ../access { Viewer }
import ../draft { Draft }
import ../history
import ../lodging
import ../people { Stamp }
import ../state { database, State, VersionKey }
import ../version { Version }
import ./drafts { Seen }
import ./paging { Listing, listing, Wanted }
import ./statement_views { Totals, totals_of, with_lines, WithLines }

pub fn add_routes(edit router: http.Router<Text>) {
  router.write("POST /clients/:client/drafts/:id/lodge", lodge)
  router.read("GET /clients/:client/declarations", list)
  router.read("GET /clients/:client/declarations/:id", show)
  router.read("GET /clients/:client/declarations/:id/versions", list_versions)
  router.read("GET /clients/:client/declarations/:id/versions/:number", show_version)
}

pub data Summary is Json {
  declaration: Text,
  version: Int,
  reason: Text?,
  draft: Text,
  power: Text,
  prepared: Stamp,
  approved: Stamp,
  lodged: Stamp,
  totals: format.Flat<Totals>,
}

fn summary_of(key: VersionKey, version: Version) -> Summary {
  (_, declaration, number) = key
  Version { statement, reason, draft, power, prepared, approved, lodged } = version
  totals = format.Flat(totals_of(statement))
  Summary { declaration, version: number, reason, draft, power, prepared, approved, lodged, totals }
}

fn view_of(key: VersionKey, version: Version) -> WithLines<Summary> {
  with_lines(summary_of(key, version), version.statement)
}

fn lodge(caller: SignedIn<Text>, request: Request, client: Str, id: Str, seen: Seen) -> Response {
  // What's lodged is the revision that the broker named.
  claim before Draft.advance(_, _, revision, _) { revision == seen.revision }

  database.write(request, caller, (state, tx) => {
    viewer = access.writer_for(state, tx, client, :lodge)
    (key, version) = lodging.lodge(edit state, tx, viewer, id, seen.revision)
    Created(view_of(key, version)).respond()
  })
}

// Lists each declaration's current version.
fn list(caller: SignedIn<Text>, request: Request, client: Str, wanted: Wanted) -> Listing<Summary> {
  database.read(request, state => {
    viewer = access.viewer_for(state, caller, client)
    rows = state.versions.all_with_key(it => it.originals, client)
    listing(rows.page(wanted.from, wanted.limit, ((_, id, _), _) => {
      key = error.found(history.current_key(state, viewer.key(id)))
      state.versions.read(key, row => summary_of(key, viewer.open(row)))
    }))
  })
}

fn show(caller: SignedIn<Text>, request: Request, client: Str, id: Str) -> WithLines<Summary> {
  database.read(request, state => {
    viewer = access.viewer_for(state, caller, client)
    view_at(state, viewer, error.found(history.current_key(state, viewer.key(id))))
  })
}

fn list_versions(
  caller: SignedIn<Text>,
  request: Request,
  client: Str,
  id: Str,
  wanted: Wanted,
) -> Listing<Summary> {
  database.read(request, state => {
    viewer = access.viewer_for(state, caller, client)
    if not state.versions.has((client, id, 0)) { fail error.not_found() }
    rows = state.versions.all().under(viewer.key(id))
    listing(rows.page(wanted.from, wanted.limit, (key, row) => summary_of(key, viewer.open(row))))
  })
}

fn show_version(
  caller: SignedIn<Text>,
  request: Request,
  client: Str,
  id: Str,
  number: Int,
) -> WithLines<Summary> {
  database.read(request, state => find_version(state, caller, (client, id, number)))
}

pub fn find_version(state: State, caller: SignedIn<Text>, key: VersionKey) -> WithLines<Summary> {
  view_at(state, access.viewer_for(state, caller, key.0), key)
}

fn view_at(state: State, viewer: Viewer, key: VersionKey) -> WithLines<Summary> {
  error.found(state.versions.read(key, row => view_of(key, viewer.open(row))))
}
