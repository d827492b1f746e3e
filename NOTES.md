# Notes

## Open questions about the spec
- **Does an amendment need a power of attorney too?** The spec asks for one at lodging. An amendment is also filed in the client's name, so here it's approved, and then lodged under a power that's in force at that moment.
- **Whose midnight ends a power of attorney?** The spec names no time zone, so its days are UTC days.
- **Should an expiry outlast a clock that's set back?** "At that moment" goes by the machine's clock here, so setting it back into a power's dates puts an expired power in force again. A revocation always stands.
- **May a client revoke their own power of attorney?** The spec only lets clients read, so staff record a revocation for them.
- **Does revoking one power end the client's others?** Here it doesn't. If two overlap, each has to be revoked.
- **May one invoice line be on two declarations, or one invoice be stored twice?** The spec doesn't forbid either, so neither is refused. It's for the supervisor to notice.
- **Does an approval outlast its supervisor?** Here it does: a draft can be lodged after its approver has been deactivated. To stop that, another supervisor has to return it.
- **Should a draft keep a full history?** The spec only asks for one of lodged versions. So a draft doesn't record who submitted or withdrew it, and revising, returning or withdrawing it erases its approval.
- **Is 32 open requests enough for one client?** The spec sets no limit, but without one a client could crowd out the staff. More get 429.

## Rules that must always hold
1. The freight shares add up to the charge, to the cent, and the same lines always get the same shares.
2. Nothing is lodged in my name unless my power of attorney is in force at that moment.
3. What's lodged is exactly what a supervisor saw and approved, and one approval is lodged only once.
4. A lodged version never changes, and stays readable.
5. Amendments are numbered 1, 2, 3 with no gaps, and none undoes another that its author never saw.
6. No other client can read my records, and nobody without a working token can read anything.
7. A declaration has only my own stored invoice lines, each once.
8. Where a record says who took a step and when, that's the truth, and nobody approves their own work.

## Other rules
- The administrator manages clients and users, and can't read a client's records with that token. All staff work for all clients.
- A user has one role, for good. To replace a lost token, deactivate the user and add another.
- A client can read their drafts, with any supervisor's note, as well as what was lodged. Another client's records get 404.
- An invoice can't be changed. To correct one, store another, and revise or amend the declaration to use it.
- Invoice lines are declared whole. All of a statement's invoices have to be in the freight's currency, and every currency has two decimal places.
- An invoice or a statement has 1 to 999 lines. An amount is 0 to 9,999,999,999.99, and a weight 0 to 999,999,999.999 kg. More decimal places are refused, and never rounded.
- A line's customs value is its value plus its share of the freight.
- Freight can't be spread by a basis that's zero on every line, unless the charge is zero too.
- A draft goes from `preparing` to `submitted`, and then to `returned` or `approved`. Until it's `lodged` or `withdrawn`, which are final, it can be revised, which takes it back to `preparing`. An approved draft can still be returned, and a returned one can be submitted again unchanged.
- A draft keeps only its latest revision and its latest return. An amendment's reason can't be revised, so withdraw it and make another.
- Approval doesn't look at powers of attorney. A draft whose lodging is refused stays approved.
- A power covers both its first and last days, and a revocation takes effect at once. A lodging records the newest power that's in force, and a refusal says what's wrong with the newest.
- Once memory is 75% full, a write that adds data gets 507, and from 70% so does one with a new idempotency key from someone who has used 1,000 that day. A revocation can use a small reserve beyond that, and a deactivation needs no room.
- A disk that takes no writes refuses a revocation too, with 507. The power stays in force until it's sent again.
- A declaration has the id of the draft that it was first lodged from.
