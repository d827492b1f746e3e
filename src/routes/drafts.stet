// The routes with which brokers prepare drafts.
import error
import format
import json { Json }
import server/http { Created, Reply, Request, Response, SignedIn }
import server/private_rows { Private }
import server/verbs { Verbs }
import ../access
import ../draft { Draft }
import ../people { Stamp }
import ../state { database }
import ./paging { Listing, listing, Wanted }
import ./statements { NewStatement, Totals, totals_of, with_lines, WithLines }

pub fn add_routes(edit router: http.Router<Text>) {
  router.write("POST /clients/:client/drafts", add)
  router.read("GET /clients/:client/drafts", list)
  router.read("GET /clients/:client/drafts/:id", show)
}

data Summary is Json { id: Text, prepared: Stamp, totals: format.Flat<Totals> }

fn summary_of(id: Str, draft: Draft) -> Summary {
  Summary { id, prepared: draft.prepared, totals: format.Flat(totals_of(draft.statement)) }
}

fn view_of(id: Str, draft: Draft) -> WithLines<Summary> {
  with_lines(summary_of(id, draft), draft.statement)
}

data NewDraft is Json { statement: NewStatement }

fn add(caller: SignedIn<Text>, request: Request, client: Str, new: NewDraft) -> Response {
  database.write(request, caller, (state, tx) => {
    viewer = access.writer_for(state, tx, client, :prepare)
    draft = Draft(new.statement.assemble(state, viewer), access.stamp(tx))
    id = tx.new_id()
    state.drafts.insert(viewer.key(id), Private(client, draft))
    Created(view_of(id, draft)).respond()
  })
}

fn list(caller: SignedIn<Text>, request: Request, client: Str, wanted: Wanted) -> Listing<Summary> {
  database.read(request, state => {
    viewer = access.viewer_for(state, caller, client)
    rows = state.drafts.all().under(client)
    listing(
      rows.page(wanted.from, wanted.limit, ((_, id), row) => summary_of(id, viewer.open(row)))
    )
  })
}

fn show(caller: SignedIn<Text>, request: Request, client: Str, id: Str) -> WithLines<Summary> {
  database.read(request, state => {
    viewer = access.viewer_for(state, caller, client)
    error.found(state.drafts.read(viewer.key(id), row => view_of(id, viewer.open(row))))
  })
}
