// The routes that lodge declarations, and read what was lodged.
import error
import format
import json { Json }
import server/http { Created, Reply, Request, Response, SignedIn }
import server/verbs { Verbs }
import ../access
import ../filing { Version }
import ../people { Stamp }
import ../state { database }
import ./drafts { Seen }
import ./paging { Listing, listing, Wanted }
import ./statements { Totals, totals_of, with_lines, WithLines }

pub fn add_routes(edit router: http.Router<Text>) {
  router.write("POST /clients/:client/drafts/:id/lodge", lodge)
  router.read("GET /clients/:client/declarations", list)
  router.read("GET /clients/:client/declarations/:id", show)
}

data Summary is Json {
  declaration: Text,
  version: Int,
  draft: Text,
  power: Text,
  prepared: Stamp,
  approved: Stamp,
  lodged: Stamp,
  totals: format.Flat<Totals>,
}

fn summary_of(declaration: Str, number: Int, version: Version) -> Summary {
  Version { statement, draft, power, prepared, approved, lodged } = version
  totals = format.Flat(totals_of(statement))
  Summary { declaration, version: number, draft, power, prepared, approved, lodged, totals }
}

fn view_of(declaration: Str, number: Int, version: Version) -> WithLines<Summary> {
  with_lines(summary_of(declaration, number, version), version.statement)
}

fn lodge(caller: SignedIn<Text>, request: Request, client: Str, id: Str, seen: Seen) -> Response {
  database.write(request, caller, (state, tx) => {
    viewer = access.writer_for(state, tx, client, :lodge)
    version = filing.lodge(edit state, tx, viewer, id, seen.revision)
    Created(view_of(id, 0, version)).respond()
  })
}

fn list(caller: SignedIn<Text>, request: Request, client: Str, wanted: Wanted) -> Listing<Summary> {
  database.read(request, state => {
    viewer = access.viewer_for(state, caller, client)
    rows = state.versions.all().under(client)
    listing(
      rows.page(
        wanted.from,
        wanted.limit,
        ((_, id, number), row) => summary_of(id, number, viewer.open(row)),
      )
    )
  })
}

fn show(caller: SignedIn<Text>, request: Request, client: Str, id: Str) -> WithLines<Summary> {
  database.read(request, state => {
    viewer = access.viewer_for(state, caller, client)
    error.found(state.versions.read((client, id, 0), row => view_of(id, 0, viewer.open(row))))
  })
}
