# Import declaration approval desk

An HTTP service for a customs brokerage. Brokers build import declarations from stored invoice lines, whole or in parts, and spread the freight over them to the cent. The figures can be shown in the importing country's currency too. A supervisor approves or returns each draft, and a broker then lodges it under the client's power of attorney. Amendments take the same path, and every version stays readable. NOTES.md has the open questions and the finer rules.

## Running it

    stet build
    export ADMIN_TOKEN=$(openssl rand -hex 24)
    tmp/main &

It listens on `HOST` and `PORT` (127.0.0.1:8080), and keeps its data in the folder `DATA` (data/). `ADMIN_TOKEN` needs at least 16 bytes of UTF-8, with no control character, such as a newline, and no space at either end. Otherwise the server says what's wrong, and exits without touching the data. All of the data is also held in memory, and nothing is ever removed, so keep it under half of `STET_MEMORY` (the machine's, by default). This lodges a declaration, and then an amendment:

```sh
post() { curl -s "127.0.0.1:8080$2" -H "Authorization: Bearer $1" --json "$3"; echo; }
field() { grep -o "\"$1\":\"[^\"]*" | head -n 1 | cut -d '"' -f 4; }

client=/clients/$(post $ADMIN_TOKEN /clients '{"name": "Acme"}' | field id)
broker=$(post $ADMIN_TOKEN /users '{"name": "Bo", "role": "broker"}' | field token)
supervisor=$(post $ADMIN_TOKEN /users '{"name": "Sy", "role": "supervisor"}' | field token)

post $supervisor $client/powers '{"signed_by": "Cy", "valid_from": "2020-01-01", "valid_through": "2099-12-31"}'
invoice=$(post $broker $client/invoices '{"number": "A-1", "supplier": "Forge", "currency": "USD", "lines": [
  {"description": "Bolts", "value": 200.00, "weight_kg": 12.5},
  {"description": "Nuts", "value": 100.00, "weight_kg": 37.5}]}' | field id)
lines='[{"invoice": "'$invoice'", "line": 1}, {"invoice": "'$invoice'", "line": 2}]'

lodge() {
  post $broker $client/drafts/$1/submit '{"revision": 1}'
  post $supervisor $client/drafts/$1/approve '{"revision": 1}'
  post $broker $client/drafts/$1/lodge '{"revision": 1}'
}

id=$(post $broker $client/drafts '{"statement":
  {"currency": "USD", "freight": 100.00, "basis": "value", "lines": '"$lines"'}}' | field id)
lodge $id          # version 0, with shares of 66.67 and 33.33

amendment=$(post $broker $client/declarations/$id/amendments '{"based_on": 0, "reason": "Billed by weight", "statement":
  {"currency": "USD", "freight": 100.00, "basis": "weight", "lines": '"$lines"'}}' | field id)
lodge $amendment   # version 1, with shares of 25.00 and 75.00

curl -s 127.0.0.1:8080$client/declarations/$id/versions/0 -H "Authorization: Bearer $broker"
```

**Data from before lines had quantities** is counted once, at the first start, which takes about 3 s and 100 MB for each million declared lines. If it runs short of memory or disk, the server exits, and the next start carries on. Take a backup first, since the older program can't open the data afterwards.

**Data from before conversions** opens as it is. Take a backup before that upgrade too, since going back may need one.

**Data from before forerunners held up a lodging** opens as it is too. Invoices that now match each other stay, as do goods that were declared twice, and drafts keep their figures.

## Routes

Every route but `GET /healthz` takes a bearer token. *Staff* are brokers and supervisors, and *readers* are staff and the client's own users. `…` stands for `/clients/:client`.

| Route | Who | Body or result |
|-|-|-|
| `POST /clients` | administrator | `name` |
| `GET /clients` | everyone | A client's user sees only their own |
| `POST /users` | administrator | `name` and `role`: `broker`, `supervisor`, or `client` with a `client` id. The reply shows the `token`, once |
| `GET /users`, `POST /users/:id/deactivate` | administrator | |
| `POST …/powers` | supervisor | `signed_by`, `valid_from`, `valid_through` |
| `POST …/powers/:id/revoke` | staff | |
| `GET …/powers` | readers | Each has its `standing` now |
| `POST …/invoices` | broker | `number`, `supplier`, `currency`, `lines`, and for a correction, `replaces`. A line's `quantity` is 1 if it's left out |
| `GET …/invoices` | readers | With `open=true`, only those that have units left |
| `GET …/invoices/:id` | readers | Each line has `quantity_left` and `value_left`. `declarations` are those whose current version has any of its lines |
| `POST …/drafts` | broker | `statement`, which may have a `conversion`. A line's `quantity` is the invoice line's whole quantity if it's left out |
| `POST …/declarations/:id/amendments` | broker | `based_on`, `reason` and the whole new `statement`. It makes a draft. A line with no `quantity` keeps the one that it has |
| `POST …/drafts/:id/revise` | broker | `revision`, `statement` |
| `POST …/drafts/:id/submit`, `/lodge`, `/withdraw` | broker | `revision` |
| `POST …/drafts/:id/approve`, `/return` | supervisor | `revision`, and for a return, a `note` |
| `GET …/drafts`, `…/drafts/:id` | readers | |
| `GET /review-queue` | staff | Every client's submitted drafts, oldest first |
| `GET …/declarations`, `…/declarations/:id` | readers | The current version |
| `GET …/declarations/:id/versions`, `/versions/:number` | readers | Version 0 is the original, and version n is amendment n |

A list takes `limit` and `from`, and returns `items` and `next`, which is the next page's `from`. An error has a code in `error`, and a `message`:

- **409:** `stale_revision`, `wrong_status`, `outdated_amendment`, `power_missing`, `power_not_yet_valid`, `power_expired`, `power_revoked`, `duplicate_invoice`, `already_replaced`, `correction_pending`, whose message names the invoice, and `not_enough_left` and `balance_changed`, whose messages name the invoice and the line
- **422:** `no_such_line`, `repeated_line`, `wrong_currency`, `nothing_to_spread_by`, `no_such_client`, `no_such_invoice`, `same_currency`, `too_large`
- **429:** a client's users already have 32 requests open between them. Staff have no such limit

**A write can be retried** for a day with the same `Idempotency-Key` header, and isn't done twice. A retry gets the first reply, or 409 `already_done` if that had a token or was too large to keep. Revoking and deactivating ignore the header, since they're safe to repeat.

**Rounding** is by largest remainder. Each share is rounded down, and the leftover cents go to the lines that lost most. A tie goes to the invoice that was stored first, and then to its earlier line, in whatever order the request lists them.

**A conversion** is given in a statement, as in `"conversion": {"currency": "EUR", "rate": 0.9}`. The rate is what one unit of the statement's currency is worth in the other, from 0.000001 to 999,999.999999. Revising or amending gives the whole statement, so no conversion carries over.

- The draft or version then shows `converted`, in lists and the review queue too, with the `currency`, `rate`, `goods_value`, `freight` and `customs_value`. Each line's `converted` has its `value`, `freight` and `customs_value`.
- Each line's value and the freight charge are multiplied by the rate, and rounded to the nearest cent, with a half going up. The goods value and the customs values are sums of the converted figures.
- The converted charge is spread afresh, by the same weights or unconverted values as the original, so that its shares add up to it. A line's converted freight therefore needn't be its shown share times the rate.
- Converting to the statement's own currency gets `same_currency`. Otherwise, a converted customs value above 9,999,999,999,999.99 gets `too_large`. Every other refusal comes first.
- Invoices still have to be in the statement's currency, and what's left of them is counted in it.

**What's left** of an invoice line is its quantity and value, less those on the current versions of the client's declarations, and never below zero. Drafts reserve nothing, and an amendment's own declaration isn't counted against it.

**A missing `quantity`,** when an amendment is made or revised, means that line's quantity in the version being amended. For a new line, or in an original draft, it means the whole invoice line. A replacement's lines are new lines, so give their quantities when moving a part over.

**A part's figures** are fixed when its draft is made or revised. Its value is its share of the value left, rounded down, so the last part takes every remaining cent. Its weight is its share of the whole line's, rounded down. Freight is spread by those.

- Making, revising or lodging a draft gets `not_enough_left` if a line asks for more units than are left.
- Otherwise, lodging gets `balance_changed` if a part's value is more than is left, or it takes the last units without the last cents. Revise the draft, and have it approved again.
- A line that an amendment keeps at the same quantity keeps its value, and gets neither.

**A duplicate** has the same supplier and number as another of the client's invoices, ignoring all Unicode white space and the case of the letters A to Z. Both are still stored and shown as typed. **Any other difference makes another invoice,** so `A-1`, `A1` and `A-01` can all be stored and declared, as can `É` and `é`.

- An invoice with no `replaces` gets `duplicate_invoice` if it matches any other, replaced or not.
- One with `replaces` only gets that if it matches an unreplaced invoice, and doesn't match the one that it replaces.
- **To reuse a number that was typed in error,** first replace the mistyped invoice under its right number. Then store the new invoice under a stand-in number, and before declaring it, replace that with one that has the number you want.

**To correct an invoice,** store one that `replaces` it. The old one shows `replaced_by`, and has nothing left. **The replacement starts with nothing declared,** so the broker has to amend the old one's `declarations` over to it.

**A declaration that's left on a forerunner holds up the replacement.** An invoice's *forerunners* are those that it replaces, directly or through other corrections. While any current version has a forerunner's line, a lodging that adds units of the invoice gets `correction_pending`.

- The exception is an amendment that *moves over*: the version that it amends has a line of those forerunners, and it has none. If the replacement is in another currency than the declaration's other lines, drop the forerunner's lines, and then declare the replacement apart.
- **Nothing says which new line stands for which old one,** so the broker chooses a move's lines and quantities, and they aren't compared with what it drops.
- Keeping, cutting or dropping a line adds no units.
- Only lodging checks this, after every other refusal. The draft stays approved, and can be lodged once no declaration is left on a forerunner, if it still fits.

**A declaration can't be cancelled,** or amended down to no lines. So one that was lodged by mistake stays lodged, with at least one line.

**When amendments compete,** the first to be lodged gets the next number. The others show `is_outdated`, and can only be returned or withdrawn, so the broker starts again from the new version.

## What's proved, and what's tested

The proofs trust sign-in, the store and the machine's clock. They say nothing of a request that panics, runs out of memory or time, or can't be saved to disk.

**Proved of every statement,** in a draft or a version (src/statement.stet and src/conversion.stet):

- The freight shares add up to the charge, and each is less than a cent from its exact share.
- No invoice line is there twice, and the order of a request's lines doesn't change their shares.
- If it has a conversion, that's to another currency. Each converted value, and the converted charge, is the original times the rate, to the nearest cent with a half going up.
- The converted shares add up to the converted charge. Each is less than a cent from its exact share of that charge, by weight or unconverted value.
- The converted customs value is within its limit. It differs from the customs value times the rate by at most half a cent for each line, and half a cent for the freight.

**Proved of every route,** and also checked on every write (src/rules.stet):

- A statement's lines are parts of that client's stored invoice lines, in the statement's currency, with the figures that their balances gave them when it was written. An invoice never changes, and only replaces one of its client's that wasn't yet replaced.
- Each line has a running balance of units and value. A lodging moves it by just what its version adds and drops, and once old data has been counted, nothing else moves it.
- From then on, no lodging lowers a balance below zero, or takes the last units without the last cents, or takes anything more of a replaced invoice. That old data's balances start out right is only tested.
- Nothing is lodged unless that client has a power of attorney that's unrevoked and within its dates at that moment. A power's dates never change, and a revocation is never undone.
- What's lodged has an approved draft's statement, with any rate and converted figures, and its preparer, approver and reason. Only a submitted draft is approved. Changing its statement ends the approval and raises the revision.
- Lodging a version ends its draft, and nothing else marks a draft as lodged. A lodged or withdrawn draft is final.
- A lodged version is never changed or removed. It's either version 0 under its draft's id, or directly follows the existing version that its amendment was based on.
- Only the administrator adds clients and users. Neither is ever removed, and the only change to either is that the administrator deactivates a user.
- Only brokers store invoices, and write, submit, withdraw or lodge drafts. Only supervisors record powers, and approve or return drafts. Only staff revoke. Wherever one of those records says who and when, that's the real user and time.

**Proved of every route,** and not checked again on each write (src/forerunners_spec.stet):

- No new declaration takes goods from an invoice while a current version has a line of any of its forerunners.
- Nor does an amendment add units of that invoice, unless it moves over.

**Proved of all the stored data,** starting from an empty store, and not checked at run time (src/ledger.stet):

- A declaration's versions have no gaps, no draft is lodged twice, and no version was prepared and approved by the same user.

**Proved of what a request gets.** These are about the functions that the handlers call. That a handler passes on the right inputs, and sends what it's given, is only tested, unless it says otherwise.

- A broker's lodging succeeds just when the draft is approved at the named revision, it isn't an outdated amendment, the client has a power in force, each part is kept as it was or fits what's left, and no forerunner holds it up.
- If several powers are in force, a lodging records the one whose id sorts last.
- A step is only taken on the revision that it names, and it's proved that each handler passes on the request's.
- A statement that's accepted has the lines, quantities, currency, charge, basis and conversion that were asked for. Converting it changes no other figure.
- An amendment keeps each remaining line's quantity, unless the broker gives another. Any other line with no quantity gets the whole invoice line's.
- Spreading freight only fails for a repeated line, or a charge with nothing to spread it by. Working out converted figures only fails for the same currency, or a customs value above the limit. That covers just those two calculations. That a good statement is accepted, with or without a conversion, is only tested.
- What's left of a line is its balance, but not below zero, or nothing if its invoice was replaced. An invoice's declarations are found from just the current versions that have its lines, in order.
- A draft or a version shows its stored lines, and totals that are their sums. It shows the stored rate and converted figures in the same way, and has no `converted` if there's no conversion. That it names the statement's own currency and basis rightly is only tested.

**Proved about privacy:**

- Every route but `GET /healthz` requires sign-in.
- A handler can only open a client's invoices, balances, powers, drafts and versions for active staff or that client's own users. That leaves out what records are looked up by, such as ids, suppliers, invoice numbers and which invoices are open. That lists and writes don't give those away is only tested.
- When a client's user asks for one invoice, draft or numbered version, neither the reply nor a refusal depends on another client's records, or on whether that client exists (src/privacy.stet). That trusts those handlers to pass the real caller, and says nothing of timing.

**Only tested:**

- Which lines get the leftover cents, converted or not, against a plain model.
- That a draft or a version from before conversions, and what was stored before forerunners, read as they did, byte for byte, on data that the older programs wrote.
- That ids sort in the order of storing, even after a restart with the clock set back. Ties, the newest power and the review queue rest on that.
- That the balances equal the sums over all current versions, against a plain model, and on data that the older program wrote.
- Which invoices are duplicates, and which are open. The list of open ones is also checked on every write.
- That each stored rule refuses a bad change.
- That the other good requests succeed and are saved as they were asked for, a revocation among them.
- Which error a bad request gets, that replies show the right records and their other fields, and paging.
- That lists, a declaration's current version and writes tell a client nothing about another, by running the server with and without a secret.
- Tokens, which values of `ADMIN_TOKEN` are refused, and who may read the users, the clients and the review queue.
- Races, crashes and disk faults, in simulation.
- The limit on a client's open requests.
- On the built server: the largest declaration, revoking and deactivating when memory is full, and that staff can work while a client leaves replies unread.
