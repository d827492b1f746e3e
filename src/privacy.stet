// Proves that what a client's user is told doesn't depend on any other client's records, even
// through a refusal. Nothing calls this code. A proof can't compare two walks over a table, so
// privacy.tests covers the lists.
import error
import server/http { SignedIn }
import server/private_rows { Private }
import ./attorney { Power }
import ./corrections
import ./draft { Draft }
import ./history
import ./invoice { Invoice }
import ./parts { Lot }
import ./parts_spec
import ./people { Client }
import ./routes/declarations
import ./routes/drafts
import ./routes/invoices
import ./routes/statement_views { WithLines }
import ./state { State, VersionKey }
import ./statement { Source }
import ./version { Version }

// Adds or replaces anything of a client's. Removing it is the same two states the other way round.
pub type Secret =
  | client(Client)
  | invoice(Text, Private<Invoice>)
  | power(Text, Private<Power>)
  | draft(Text, Private<Draft>)
  | version(Text, Int, Private<Version>)
  | balance(Text, Int, Private<Lot>)
  | open_invoice(Text)

fn store_secret(edit state: State, owner: Str, secret: Secret) {
  match secret {
    :client(row) => state.clients.put(owner, row)
    :invoice(id, row) => state.invoices.put((owner, id), row)
    :power(id, row) => state.powers.put((owner, id), row)
    :draft(id, row) => state.drafts.put((owner, id), row)
    :version(id, number, row) => state.versions.put((owner, id, number), row)
    :balance(id, line, row) => state.balances.put((owner, id, line), row)
    :open_invoice(id) => state.open_invoices.put((owner, id), ())
  }
}

type Outcome<T> = replied(T) | refused(error.Error)

fn outcome<T>(reply: fn() -> T fails error.Error) -> Outcome<T> {
  :replied(reply() catch refusal { return :refused(refusal) })
}

// Add each new GET of one record here.
data Replies {
  invoice: Outcome<invoices.InvoiceView>,
  draft: Outcome<WithLines<drafts.Summary>>,
  version: Outcome<WithLines<declarations.Summary>>,
}

fn replies(state: State, caller: SignedIn<Text>, client: Str, id: Str, number: Int) -> Replies {
  Replies {
    invoice: outcome(() => invoices.find(state, caller, client, id)),
    draft: outcome(() => drafts.find(state, caller, client, id)),
    version: outcome(() => declarations.find_version(state, caller, (client, id, number))),
  }
}

// `client`, `id` and `number` are the path's, and may be anyone's.
pub fn reads_tell_nothing(
  edit state: State,
  caller: SignedIn<Text>,
  client: Str,
  id: Str,
  number: Int,
  owner: Str,
  secret: Secret,
) -> ProofOnly<Bool> fails nothing {
  claim result

  is_outsider = state.users.get(caller.id)?.client is some(own) and own != owner
  if not is_outsider { return proof_only(true) }

  before = replies(state, caller, client, id, number)
  versions_before = history.current_with(state, (client, id))
  spec earlier = state
  store_secret(edit state, owner, secret)
  after = replies(state, caller, client, id, number)
  versions_after = history.current_with(state, (client, id))

  if client != owner {
    prove every key: VersionKey { versions_before.has(key) == versions_after.has(key) }
    proof same_members_sorted(versions_before, versions_after, (one, other) => one < other)
    prove corrections.replacement_of(earlier, (client, id))
      == corrections.replacement_of(state, (client, id))
    prove every source: Source {
      parts_spec.left(earlier, client, source) == parts_spec.left(state, client, source)
    }
  }

  prove identical(before.draft, after.draft)
  prove identical(before.version, after.version)
  prove identical(before.invoice, after.invoice)
  proof_only(identical(before, after))
}
