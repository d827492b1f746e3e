# Import declaration approval desk

This is an HTTP service for a customs brokerage. It prepares and records *import declarations*, which say what goods are entering a country and what they're worth.

A broker stores a client's invoices, picks lines from them, and gives a freight charge, which the service spreads over those lines to the cent. The lines, the charge and the shares together are a *statement*. A statement begins in a *draft*, which a supervisor approves or returns. A broker then *lodges* the approved draft, which records it as officially filed. That takes a *power of attorney*, the client's dated permission for the brokerage to act. A lodged declaration changes only through numbered *amendments*, which take the same path, and every earlier *version* stays readable.

NOTES.md lists the rules that must always hold, and some finer ones that this page leaves out.

## Lodging a first declaration

This builds the server, and starts it with a new token for the administrator:

```sh
stet build
export ADMIN_TOKEN=$(openssl rand -hex 24)
tmp/main &
curl -s --retry 10 --retry-connrefused 127.0.0.1:8080/healthz
```

In the same shell, this adds a client and two staff, lodges a declaration, and then amends it:

```sh
post() { curl -s "127.0.0.1:8080$2" -H "Authorization: Bearer $1" --json "$3"; echo; }
field() { grep -o "\"$1\":\"[^\"]*" | head -n 1 | cut -d '"' -f 4; }

client=/clients/$(post $ADMIN_TOKEN /clients '{"name": "Acme"}' | field id)
broker=$(post $ADMIN_TOKEN /users '{"name": "Bo", "role": "broker"}' | field token)
supervisor=$(post $ADMIN_TOKEN /users '{"name": "Sy", "role": "supervisor"}' | field token)

post $supervisor $client/powers '{"signed_by": "Cy", "valid_from": "2020-01-01", "valid_through": "2099-12-31"}'
invoice=$(post $broker $client/invoices '{"number": "A-1", "supplier": "Forge", "currency": "USD", "lines": [
  {"description": "Bolts", "value": 200.00, "weight_kg": 12.5},
  {"description": "Nuts", "value": 100.00, "weight_kg": 37.5}]}' | field id)
lines='[{"invoice": "'$invoice'", "line": 1}, {"invoice": "'$invoice'", "line": 2}]'

lodge() {
  post $broker $client/drafts/$1/submit '{"revision": 1}'
  post $supervisor $client/drafts/$1/approve '{"revision": 1}'
  post $broker $client/drafts/$1/lodge '{"revision": 1}'
}

id=$(post $broker $client/drafts '{"statement":
  {"currency": "USD", "freight": 100.00, "basis": "value", "lines": '"$lines"'}}' | field id)
lodge $id          # version 0, with shares of 66.67 and 33.33

amendment=$(post $broker $client/declarations/$id/amendments '{"based_on": 0, "reason": "Billed by weight", "statement":
  {"currency": "USD", "freight": 100.00, "basis": "weight", "lines": '"$lines"'}}' | field id)
lodge $amendment   # version 1, with shares of 25.00 and 75.00

curl -s 127.0.0.1:8080$client/declarations/$id/versions/0 -H "Authorization: Bearer $broker"
```

## Working as a broker

*Staff* are brokers and supervisors, and all of them work for all clients. A client's own users can only read, and only that client's records. Below, `…` stands for `/clients/:client`, and [Routes](#routes) lists every request.

### Storing an invoice

Send the invoice to `POST …/invoices`. Each line has a `description`, a `value`, a `weight_kg` and a `quantity`, which is 1 if it's left out. A stored invoice never changes.

A *duplicate* gets `duplicate_invoice`. That's an invoice with the same supplier and number as another of the client's, ignoring all Unicode white space and the case of the letters A to Z. Both fields are still stored and shown as they were typed. **Any other difference makes another invoice,** so `A-1`, `A1` and `A-01` can all be stored and declared, as can `É` and `é`.

**Check the client first.** An invoice that's stored under the wrong client stays readable by that client, even after it's corrected.

### Drafting a declaration

Send a `statement` to `POST …/drafts`. It names the invoice `lines`, and gives the `freight`, its `currency`, and a `basis` of `value` or `weight` to spread it by. All of the invoices have to be in that currency. A line's customs value is its value plus its share of the freight.

The shares are rounded by largest remainder. Each is rounded down, and the leftover cents go to the lines that lost most. A tie goes to the invoice that was stored first, and then to its earlier line, in whatever order the request lists them. A basis that's zero on every line gets `nothing_to_spread_by`, unless the charge is zero too.

### Getting a draft approved and lodged

A new draft is `preparing`. A broker submits it, a supervisor finds it in the review queue and approves it or returns it with a note, and a broker lodges it once it's approved. Until it's `lodged` or `withdrawn`, which are final, a broker can revise it by giving a whole new statement. That raises its `revision`, and takes it back to `preparing`. Each step names the revision that its user saw, and gets `stale_revision` if that isn't the current one.

Lodging an original or an amendment needs a power of attorney that's in force at that moment. A supervisor records each power, and any of the staff can revoke one for the client. A revocation takes effect at once, but ends only that power, so if two overlap, each has to be revoked. A draft whose lodging is refused stays approved.

**A declaration can't be cancelled,** or amended down to no lines. So one that was lodged by mistake stays lodged, with at least one line.

### Declaring part of a line

Give a line of the statement a `quantity` to declare only some of its units. In an original draft, a line with no `quantity` asks for the whole invoice line.

*What's left* of an invoice line is its quantity and value, less those on the current versions of the client's declarations, and never below zero. Drafts reserve nothing, and an amendment's own declaration isn't counted against it.

A part's figures are fixed when its draft is made or revised. Its value is its share of the value left, rounded down, so the last part takes every remaining cent. Its weight is its share of the whole line's, rounded down. Freight is spread by those figures.

- Making, revising or lodging a draft gets `not_enough_left` if a line asks for more units than are left.
- Otherwise, lodging gets `balance_changed` if a part's value is more than is left, or it takes the last units without the last cents. Revise the draft, and have it approved again.
- A line that an amendment keeps at the same quantity keeps its value, and gets neither refusal.

### Showing the figures in another currency

Add a `conversion` to the statement, as in `"conversion": {"currency": "EUR", "rate": 0.9}`. The rate is what one unit of the statement's currency is worth in the other, from 0.000001 to 999,999.999999. Revising or amending gives the whole statement, so no conversion carries over.

- The draft or version then shows `converted`, in lists and the review queue too, with the `currency`, `rate`, `goods_value`, `freight` and `customs_value`. Each line's `converted` has its `value`, `freight` and `customs_value`.
- Each line's value and the freight charge are multiplied by the rate, and rounded to the nearest cent, with a half going up. The goods value and the customs values are sums of the converted figures.
- The converted charge is spread afresh, by the same weights or unconverted values as the original, so a line's converted freight needn't be its shown share times the rate. Over three equal lines, 100.00 is 33.34, 33.33 and 33.33, and at a rate of 150 it's 5,000.00 each.
- Converting to the statement's own currency gets `same_currency`, and a converted customs value above 9,999,999,999,999.99 gets `too_large`.
- What's left of an invoice is still counted in its own currency.

### Amending a declaration

Send the whole new statement to `POST …/declarations/:id/amendments`, with a `reason`, and the current version's number as `based_on`. That makes a draft, which is approved and lodged like any other. Version 0 is the original, and version n is amendment n.

When an amendment is made or revised, a line with no `quantity` keeps the one that it has in the version being amended. If it isn't in that version, it asks for the whole invoice line.

When amendments compete, the first to be lodged gets the next number. The others show `is_outdated`, and can only be returned or withdrawn, so the broker starts again from the new version.

### Correcting an invoice

Store a new invoice that `replaces` the wrong one. It may have another supplier, number or currency. The old invoice then shows `replaced_by`, and has nothing left. **The replacement starts with nothing declared,** so amend each of the old invoice's `declarations` to use it.

An invoice's *forerunners* are the invoices that it replaces, directly or through other corrections. While any current version has a forerunner's line, a lodging that adds units of the invoice gets `correction_pending`, so that the same goods aren't declared twice. Keeping, cutting or dropping a line adds no units. Only lodging checks this, and the draft can be lodged once no declaration is left on a forerunner, if it still fits.

The exception is an amendment that *moves over*, which means that the version it amends has a line of those forerunners, and it has none.

- **Moving over with no `quantity` asks for the replacement's whole line,** so give the quantities when you move a part.
- Nothing says which new line stands for which old one. You choose a move's lines and quantities, and they aren't compared with what it drops.
- If the replacement is in another currency than the declaration's other lines, drop the forerunner's lines, and then declare the replacement apart.
- Lodging a replacement takes longer as its forerunners' history grows, since it looks at every version that ever had one of their lines.

An invoice with no `replaces` is a duplicate if it matches any other, replaced or not. A correction is only a duplicate if it matches an unreplaced invoice, and doesn't match the one that it replaces. So to reuse a number that was typed in error, first replace the mistyped invoice under its right number. Then store the new invoice under a stand-in number, and before declaring it, replace that with one that has the number you want. **Reusing a replaced invoice's number doesn't link a correction to that invoice's declarations,** so they don't hold it up, even if the goods are the same.

## Operating the server

### Settings and data

The server listens on `HOST` and `PORT` (127.0.0.1:8080), and keeps its data in the folder `DATA` (data/). **Don't move or swap that folder while the server runs,** or a write that was acknowledged may be only in the old one.

`ADMIN_TOKEN` needs at least 16 bytes of UTF-8, with no control character, such as a newline, and no space at either end. Otherwise the server says what's wrong, and exits without touching the data.

All of the data is also held in memory, and nothing is ever removed, so keep it under half of `STET_MEMORY` (the machine's, by default). The replies to writes that had an idempotency key take memory too, for a day.

**A disk that takes no writes refuses a revocation or a deactivation too,** with 507, while `/healthz` still gives 200. The power or the token goes on working until the request is sent again and succeeds.

### Giving and ending access

The administrator adds clients and users, and each new user's token is shown just once. A user has one role for good. To replace a lost token, deactivate the user and add another.

The administrator's token can't read a client's records by itself. But **whoever has it can make staff tokens, and so do everything.**

An approval outlasts its supervisor's deactivation. To stop that draft from being lodged, another supervisor has to return it.

### Upgrading

Take a backup first, since going back to an older release may need one.

- Data from before lines had quantities is counted once, at the first start, which takes about 3 s and 100 MB for each million declared lines. If it runs short of memory or disk, the server exits, and the next start carries on. The older program can't open the data afterwards.
- Later data opens as it is, and its drafts keep their figures.
- Goods that an older release let be declared twice stay declared. Invoices that are duplicates by today's rule stay too, and each can be declared or replaced.

## Routes

Every route but `GET /healthz` takes a bearer token. *Readers* are staff and the client's own users.

| Route | Who | Body or result |
|-|-|-|
| `POST /clients` | administrator | `name` |
| `GET /clients` | everyone | A client's user sees only their own |
| `POST /users` | administrator | `name` and `role`: `broker`, `supervisor`, or `client` with a `client` id. The reply shows the `token`, once |
| `GET /users`, `POST /users/:id/deactivate` | administrator | |
| `POST …/powers` | supervisor | `signed_by`, `valid_from`, `valid_through` |
| `POST …/powers/:id/revoke` | staff | |
| `GET …/powers` | readers | Each has its `standing` now |
| `POST …/invoices` | broker | `number`, `supplier`, `currency`, `lines`, and for a correction, `replaces` |
| `GET …/invoices` | readers | With `open=true`, only those that have units left |
| `GET …/invoices/:id` | readers | Each line has `quantity_left` and `value_left`. `declarations` are those whose current version has any of its lines |
| `POST …/drafts` | broker | `statement`, which may have a `conversion` |
| `POST …/declarations/:id/amendments` | broker | `based_on`, `reason` and the whole new `statement` |
| `POST …/drafts/:id/revise` | broker | `revision`, `statement` |
| `POST …/drafts/:id/submit`, `/lodge`, `/withdraw` | broker | `revision` |
| `POST …/drafts/:id/approve`, `/return` | supervisor | `revision`, and for a return, a `note` |
| `GET …/drafts`, `…/drafts/:id` | readers | |
| `GET /review-queue` | staff | Every client's submitted drafts, oldest first |
| `GET …/declarations`, `…/declarations/:id` | readers | The current version |
| `GET …/declarations/:id/versions`, `/versions/:number` | readers | Every version, or one |

A list takes `limit` and `from`, and returns `items` and `next`, which is the next page's `from`. **A list ignores a `from` or a filter that it doesn't know,** so a wrong `from` gets the first page again.

A write can be retried for a day with the same `Idempotency-Key` header, and isn't done twice. A retry gets the first reply, or `already_done` if that had a token or was too large to keep. Using the key for a different request gets `key_reused`, and a user who has used 100,000 keys in a day gets `too_many`. Revoking and deactivating ignore the header, since they're safe to repeat.

An error has a code in `error`, and a `message`. These are the main ones:

- **409** has `stale_revision`, `wrong_status`, `outdated_amendment`, `power_missing`, `power_not_yet_valid`, `power_expired`, `power_revoked`, `duplicate_invoice`, `already_replaced`, `already_done` and `key_reused`. It also has `correction_pending`, whose message names the invoice, and `not_enough_left` and `balance_changed`, whose messages name the invoice and the line.
- **422** has `no_such_line`, `repeated_line`, `wrong_currency`, `nothing_to_spread_by`, `no_such_client`, `no_such_invoice`, `same_currency` and `too_large`.
- **429** has `too_many`, for idempotency keys. A client's users also get 429 if they already have 32 requests open between them, so that they can't crowd out the staff, who have no such limit.

## What's proved, and what's tested

`stet prove --thorough` checks the proofs, and `stet test --thorough --scripts` runs the tests. The proofs trust sign-in, the store and the machine's clock. They say nothing of a request that panics, runs out of memory or time, or can't be saved to disk.

**Proved of every statement,** in a draft or a version (src/statement.stet and src/conversion.stet):

- The freight shares add up to the charge, and each is less than a cent from its exact share.
- No invoice line is there twice, and the order of a request's lines doesn't change their shares.
- If it has a conversion, that's to another currency. Each converted value, and the converted charge, is the original times the rate, to the nearest cent with a half going up.
- The converted shares add up to the converted charge. Each is less than a cent from its exact share of that charge, by weight or unconverted value.
- The converted customs value is within its limit. It differs from the customs value times the rate by at most half a cent for each line, and half a cent for the freight.

**Proved of every route,** and also checked on every write (src/rules.stet):

- A statement's lines are parts of that client's stored invoice lines, in the statement's currency, with the figures that their balances gave them when it was written. An invoice never changes, and only replaces one of its client's that wasn't yet replaced.
- Each invoice line has a running *balance* of the units and value that are still undeclared. A lodging moves it by just what its version adds and drops, and once old data has been counted, nothing else moves it.
- From then on, no lodging lowers a balance below zero, or takes the last units without the last cents, or takes anything more of a replaced invoice. That old data's balances start out right is only tested.
- Nothing is lodged unless that client has a power of attorney that's unrevoked and within its dates at that moment. A power's dates never change, and a revocation is never undone.
- What's lodged has an approved draft's statement, with any rate and converted figures, and its preparer, approver and reason. Only a submitted draft is approved. Changing its statement ends the approval and raises the revision.
- Lodging a version ends its draft, and nothing else marks a draft as lodged. A lodged or withdrawn draft is final.
- A lodged version is never changed or removed. It's either version 0 under its draft's id, or directly follows the existing version that its amendment was based on.
- Only the administrator adds clients and users. Neither is ever removed, and the only change to either is that the administrator deactivates a user.
- Only brokers store invoices, and write, submit, withdraw or lodge drafts. Only supervisors record powers, and approve or return drafts. Only staff revoke. Wherever one of those records says who and when, that's the real user and time.

**Proved of every route,** and not checked again on each write (src/forerunners_spec.stet):

- No new declaration takes goods from an invoice while a current version has a line of any of its forerunners.
- Nor does an amendment add units of that invoice, unless it moves over.

**Proved of all the stored data,** starting from an empty store, and not checked at run time (src/ledger.stet):

- A declaration's versions have no gaps, no draft is lodged twice, and no version was prepared and approved by the same user.

**Proved of what a request gets.** These are about the functions that the handlers call. That a handler passes on the right inputs, and sends what it's given, is only tested, unless it says otherwise.

- A broker's lodging succeeds just when the draft is approved at the named revision, it isn't an outdated amendment, the client has a power in force, each part is kept as it was or fits what's left, and no forerunner holds it up.
- If several powers are in force, a lodging records the one whose id sorts last.
- A step is only taken on the revision that it names, and it's proved that each handler passes on the request's.
- A statement that's accepted has the lines, quantities, currency, charge, basis and conversion that were asked for. Converting it changes no other figure.
- An amendment keeps each remaining line's quantity, unless the broker gives another. Any other line with no quantity gets the whole invoice line's.
- Spreading freight only fails for a repeated line, or a charge with nothing to spread it by. Working out converted figures only fails for the same currency, or a customs value above the limit. That covers just those two calculations. That a good statement is accepted, with or without a conversion, is only tested.
- What's left of a line is its balance, but not below zero, or nothing if its invoice was replaced. An invoice's declarations are found from just the current versions that have its lines, in order.
- A draft or a version shows its stored lines, and totals that are their sums. It shows the stored rate and converted figures in the same way, and has no `converted` if there's no conversion. That it names the statement's own currency and basis rightly is only tested.

**Proved about privacy:**

- Every route but `GET /healthz` requires sign-in.
- A handler can only open a client's invoices, balances, powers, drafts and versions for active staff or that client's own users. That leaves out what records are looked up by, such as ids, suppliers, invoice numbers and which invoices are open. That lists and writes don't give those away is only tested.
- When a client's user asks for one invoice, draft or numbered version, neither the reply nor a refusal depends on another client's records, or on whether that client exists (src/privacy.stet). That trusts those handlers to pass the real caller, and says nothing of timing.

**Only tested:**

- A plain model checks which lines get the leftover cents, converted or not.
- Another checks that the balances equal the sums over all current versions, and so do tests on data that the older program wrote.
- Data from older releases opens. A draft or a version from before conversions, and what was stored before forerunners held up a lodging, read as they did, byte for byte (src/old_data/).
- Ids sort in the order of storing, even after a restart with the clock set back. Ties, the newest power and the review queue rest on that.
- Just the duplicates are refused as duplicates, and just the invoices with units left are listed as open. That list is also checked on every write.
- Each stored rule refuses a bad change.
- The other good requests succeed and are saved as they were asked for, a revocation among them, and a retry isn't done twice.
- A bad request gets the right error, and the same one when it has several faults. Replies show the right records and their other fields, and paging gives each item once.
- Lists, a declaration's current version and writes tell a client nothing about another. The tests run the server with and without a secret.
- Tokens work until they're deactivated, a bad `ADMIN_TOKEN` is refused, and only the right people read the users, the clients and the review queue.
- Simulations race requests against each other, and lodge and revoke amid crashes and disk faults.
- A client's open requests are limited.
- The built server takes the largest declaration, revokes and deactivates when memory is full, and lets staff work while a client leaves replies unread.
