// The routes with which brokers prepare drafts, and supervisors review them.
import error
import format
import json { Json }
import server/http { Created, Reply, Request, Response, SignedIn }
import server/private_rows { Private }
import server/verbs { Verbs }
import ../access { Viewer }
import ../draft { Amends, Draft, Return, Status }
import ../drafting
import ../history
import ../people { Note, Stamp }
import ../state { database, State }
import ./new_statements { NewStatement }
import ./paging { Listing, listing, Wanted }
import ./statement_views { Totals, totals_of, with_lines, WithLines }

pub fn add_routes(edit router: http.Router<Text>) {
  router.write("POST /clients/:client/drafts", add)
  router.write("POST /clients/:client/declarations/:id/amendments", add_amendment)
  router.read("GET /clients/:client/drafts", list)
  router.read("GET /clients/:client/drafts/:id", show)
  router.write("POST /clients/:client/drafts/:id/revise", revise)
  router.write("POST /clients/:client/drafts/:id/submit", submit)
  router.write("POST /clients/:client/drafts/:id/withdraw", withdraw)
  router.write("POST /clients/:client/drafts/:id/approve", approve)
  router.write("POST /clients/:client/drafts/:id/return", send_back)
  router.read("GET /review-queue", review_queue)
}

pub data Summary is Json {
  id: Text,
  status: Status,
  revision: Int,
  amends: Amends?,
  is_outdated: Bool,
  prepared: Stamp,
  approved: Stamp?,
  returned: Return?,
  totals: format.Flat<Totals>,
}

fn summary_of(state: State, viewer: Viewer, id: Str, draft: Draft) -> Summary {
  Summary {
    id,
    status: draft.status,
    revision: draft.revision,
    amends: draft.amends,
    is_outdated: drafting.is_outdated(state, viewer, draft),
    prepared: draft.prepared,
    approved: draft.approved,
    returned: draft.returned,
    totals: format.Flat(totals_of(draft.statement)),
  }
}

fn view_of(state: State, viewer: Viewer, id: Str, draft: Draft) -> WithLines<Summary> {
  with_lines(summary_of(state, viewer, id, draft), draft.statement)
}

data NewDraft is Json { statement: NewStatement }

fn add(caller: SignedIn<Text>, request: Request, client: Str, new: NewDraft) -> Response {
  database.write(request, caller, (state, tx) => {
    viewer = access.writer_for(state, tx, client, :prepare)
    wholes = new.statement.whole_lines(state, viewer)
    draft = Draft(new.statement.assemble(state, viewer, wholes, none), access.stamp(tx))
    insert(edit state, viewer, tx.new_id(), draft)
  })
}

data NewAmendment is Json { based_on: Size, reason: Note, statement: NewStatement }

fn add_amendment(
  caller: SignedIn<Text>,
  request: Request,
  client: Str,
  id: Str,
  new: NewAmendment,
) -> Response {
  database.write(request, caller, (state, tx) => {
    viewer = access.writer_for(state, tx, client, :prepare)
    amends = Amends { declaration: id, based_on: new.based_on, reason: new.reason }
    drafting.check_base(state, viewer, amends)
    wholes = new.statement.whole_lines(state, viewer)
    base = history.base_of(state, viewer, amends)
    draft = Draft(new.statement.assemble(state, viewer, wholes, base), access.stamp(tx), amends)
    insert(edit state, viewer, tx.new_id(), draft)
  })
}

fn insert(edit state: State, viewer: Viewer, id: Str, draft: Draft) -> Response {
  state.drafts.insert(viewer.key(id), Private(viewer.client(), draft))
  Created(view_of(state, viewer, id, draft)).respond()
}

fn list(caller: SignedIn<Text>, request: Request, client: Str, wanted: Wanted) -> Listing<Summary> {
  database.read(request, state => {
    viewer = access.viewer_for(state, caller, client)
    rows = state.drafts.all().under(client)
    listing(
      rows.page(
        wanted.from,
        wanted.limit,
        ((_, id), row) => summary_of(state, viewer, id, viewer.open(row)),
      )
    )
  })
}

fn show(caller: SignedIn<Text>, request: Request, client: Str, id: Str) -> WithLines<Summary> {
  database.read(request, state => find(state, caller, client, id))
}

pub fn find(state: State, caller: SignedIn<Text>, client: Str, id: Str) -> WithLines<Summary> {
  viewer = access.viewer_for(state, caller, client)
  error.found(
    state.drafts.read(viewer.key(id), row => view_of(state, viewer, id, viewer.open(row)))
  )
}

data Queued is Json { client: Text, draft: format.Flat<Summary> }

fn review_queue(caller: SignedIn<Text>, request: Request, wanted: Wanted) -> Listing<Queued> {
  database.read(request, state => {
    access.permit_review_queue(state, caller)
    rows = state.drafts.all_by(it => it.submitted)
    listing(rows.page(wanted.from, wanted.limit, ((client, id), row) => {
      viewer = access.viewer_for(state, caller, client)
      Queued { client, draft: format.Flat(summary_of(state, viewer, id, viewer.open(row))) }
    }))
  })
}

// Each step names the revision that its user was looking at. Its handler claims to pass that on.
pub data Seen is Json { revision: Int }
data Revised is Json { revision: Int, statement: NewStatement }
data SentBack is Json { revision: Int, note: Note }

fn revise(
  caller: SignedIn<Text>,
  request: Request,
  client: Str,
  id: Str,
  new: Revised,
) -> Response {
  claim before Draft.advance(_, _, revision, _) { revision == new.revision }

  database.write(request, caller, (state, tx) => {
    viewer = access.writer_for(state, tx, client, :prepare)

    // The refusals come in this order. First are those of the whole lines: no_such_line or
    // wrong_currency, repeated_line, and nothing_to_spread_by.
    wholes = new.statement.whole_lines(state, viewer)

    // Next are the draft's: 404, stale_revision, wrong_status and outdated_amendment. They come
    // before what's left, or a lodged draft would be short of its own units.
    earlier = drafting.find_revisable(state, viewer, id, new.revision)

    // Last are the parts': not_enough_left, nothing_to_spread_by, same_currency and too_large.
    base = history.base_of(state, viewer, earlier.amends)
    statement = new.statement.assemble(state, viewer, wholes, base)
    draft = drafting.advance(edit state, tx, viewer, id, :revise(statement), new.revision)
    http.json_of(200, view_of(state, viewer, id, draft))
  })
}

fn submit(caller: SignedIn<Text>, request: Request, client: Str, id: Str, seen: Seen) -> Response {
  claim before Draft.advance(_, _, revision, _) { revision == seen.revision }

  database.write(request, caller, (state, tx) => {
    viewer = access.writer_for(state, tx, client, :prepare)
    draft = drafting.advance(edit state, tx, viewer, id, :submit, seen.revision)
    http.json_of(200, view_of(state, viewer, id, draft))
  })
}

fn withdraw(
  caller: SignedIn<Text>,
  request: Request,
  client: Str,
  id: Str,
  seen: Seen,
) -> Response {
  claim before Draft.advance(_, _, revision, _) { revision == seen.revision }

  database.write(request, caller, (state, tx) => {
    viewer = access.writer_for(state, tx, client, :prepare)
    draft = drafting.advance(edit state, tx, viewer, id, :withdraw, seen.revision)
    http.json_of(200, view_of(state, viewer, id, draft))
  })
}

fn approve(caller: SignedIn<Text>, request: Request, client: Str, id: Str, seen: Seen) -> Response {
  claim before Draft.advance(_, _, revision, _) { revision == seen.revision }

  database.write(request, caller, (state, tx) => {
    viewer = access.writer_for(state, tx, client, :review)
    draft = drafting.advance(edit state, tx, viewer, id, :approve, seen.revision)
    http.json_of(200, view_of(state, viewer, id, draft))
  })
}

fn send_back(
  caller: SignedIn<Text>,
  request: Request,
  client: Str,
  id: Str,
  sent: SentBack,
) -> Response {
  claim before Draft.advance(_, _, revision, _) { revision == sent.revision }

  database.write(request, caller, (state, tx) => {
    viewer = access.writer_for(state, tx, client, :review)
    draft = drafting.advance(edit state, tx, viewer, id, :send_back(sent.note), sent.revision)
    http.json_of(200, view_of(state, viewer, id, draft))
  })
}
