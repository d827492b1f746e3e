# Reviews

Gaps 1, 2, 11 and 12 have since been mended, within the limits that README.md gives, and 6 is settled as a rule. The others stand.

## 2027-01-06, of c0cb822

**No bug found.**

### Tried, on the built server
- 20,000 random steps against a separate model in exact integers: parts, corrections, revisions, rival amendments and conversions, with ties, zeros and the largest amounts and rates. Every figure, refusal and balance agreed, and so did the paged lists.
- The edges of rates, quantities, version numbers and a power's dates. Exponents, misspelled and repeated fields, and odd or very long text.
- Reading with another client's token, the administrator's, a deactivated one and none. Page cursors from other lists and other clients.
- Retries, and an idempotency key reused with another body, path or user. Races of eight lodgings, and of eight amendments.
- Stopping and killing the server while busy. All 4,635 lodgings that it had answered were kept, and a retry of each got its first reply.
- Declarations of 999 lines, from one invoice and from 999, each amended 30 times. The drafts and lodgings that were timed took under 0.1 s.
- Both folders of old data, with an amendment that adds a conversion to each declaration.
- A damaged, missing or shortened journal, and a second server on the same folder. It refuses to start, except that after a kill it drops a last write that was cut short, and logs that. A linked data folder works.

Not tried: a full disk, full memory, or a clock that's set back.

### For the owner to decide
Each of these was seen, and could hurt a user. The worst come first. README.md or NOTES.md gives the rule behind 1 to 7.

1. **The same goods can be declared twice after a correction.** Lodge an invoice's line, store an invoice that `replaces` it, and lodge the new line on a new declaration. Both get 201. The ticket on corrections accepted this.
2. **An invoice that's typed a little differently isn't a duplicate.** One supplier's `"A-1"`, `"A-1 "` and `"a-1"` were all stored and lodged, so a stray space can have a client pay duty twice.
3. **A revocation may not stop lodging.** With two powers in force, revoking the newer leaves lodging possible under the older, and the reply doesn't mention that one. The client can't revoke either (403).
4. **An approval outlasts its supervisor.** A draft is lodged after its approver was deactivated. That matters if the reason was a stolen token, and more so since a declaration can't be cancelled.
5. **A light part can escape its freight.** Take 1 of 1,000 units that weigh 0.900 kg in all, and another line of 0.001 kg, with freight of 100.00 by weight. The part rounds down to 0.000 kg, as its ticket asked, so the shares are 0.00 and 100.00. By true weight they'd be 47.37 and 52.63.
6. **A line's converted freight isn't its shown share times the rate.** Shares of 33.34, 33.33 and 33.33 at 150 become 5,000.00 each, where a check by hand gives 5,001.00, 4,999.50 and 4,999.50. This is the open question in NOTES.md.
7. **A draft's history is lost.** Withdrawing an approved draft erases who approved it, and doesn't record who withdrew it.
8. **Any three capital letters are a currency,** always with two decimal places. A draft with a conversion to `EUT`, a slip for `EUR`, gets 201.
9. **Swapping the data folder under a running server can strand a lodging.** With the folder renamed and a copy put in its place, a lodging sent at once got 201. Two seconds later writes got 503, and the log said why, though `/healthz` still gave 200. After a restart that declaration got 404, since it was only in the renamed folder. It isn't counted as a bug, since it takes an operator's mistake, it's logged, and the data still exists.

## 2027-01-06, of 3c27889

**No bug found.** This review looked where the one above didn't.

### Tried, on the built server
- **Full memory,** with a limit of 128 MB and declarations of 1 to 999 lines. Writes got 507, while reading, revoking and deactivating worked. It restarted under the same limit, after a stop and after a kill, with every lodging.
- **A full or failing disk,** made by failing the server's system calls. On a disk that filled up, revoking and deactivating still worked. With writes or syncs failing amid 2,880 lodgings, and restarts between, none that got 201 was lost, none that was refused appeared, and a retry of each lodged it once.
- **The clock,** shifted for the server alone: a power's first and last seconds, a leap day, 600 lodgings across the midnight when a power ends, a request whose body arrives after it, restarts in 1970 and 2099, and an idempotency key's last minutes.
- **Upgrading** 267,648 declared lines, many of them lodged twice, that a build of 48e1443 wrote. Every balance and current version was right, also after 12 interrupted starts, and after four that ran out of memory. Both older releases refuse to open data that has a conversion.
- **Other races,** 300 of each: lodging against a revocation, lodging against a return and a correction, approving against revising, duplicate invoices, rival corrections, and requests with one idempotency key. Also a supervisor who's deactivated in mid-request.
- **Long histories:** 30,000 declarations of one invoice line, 3,000 amendments, 3,000 corrections, 5,000 powers, and a draft from 999 invoices of the largest size. Every request that was timed took under 0.05 s.
- Twelve copies of a busy data folder, which all opened with what had been lodged. Odd paths, methods, encodings and ids, uploads that a client or a stranger leaves unfinished, and README.md's example.

Not tried: a real power cut, HTTP/2, or a proxy in front.

### For the owner to decide
The nine above still stand. Each of these was seen too, and the worst come first.

10. **An invoice that's stored under the wrong client can't be taken back.** That client's users can still read its lines after it's replaced, and nothing removes it. So one slip by a broker shows one importer's supplier and prices to another for good.
11. **A corrected invoice's old number can be stored and declared again.** Lodge A-1, replace it with A-1R, and amend the declaration over to that. If A-1 is then keyed in a second time, it gets 201, and so does lodging it. Only unreplaced invoices count as duplicates, as the ticket on corrections asked.
12. **An amendment that leaves out a quantity takes the whole line.** Lodge 2 of 10 units, and amend the freight, naming the line with no `quantity`. Version 1 has all 10, and the goods value goes from 20.00 to 100.00. README.md gives the rule, and the supervisor sees the new figures, but nothing shows what changed.
13. **A disk that takes no writes refuses a deactivation,** with 507, so a stolen token can go on reading. NOTES.md says that only of a revocation. `/healthz` gives 200 throughout.
14. **Whoever has the administrator's token can do everything.** They can make a broker and a supervisor, and with those tokens read any client's records, and prepare, approve and lodge alone. Records name users only by id, and only the administrator can look those up.
15. **A correction to another currency can't always be amended over.** If a declaration has two USD invoices and one is replaced in EUR, an amendment with both gets `wrong_currency` in either currency. The corrected goods need a declaration of their own.
16. **A list ignores what it doesn't understand.** `from=null`, `from=50` or an id as `from` gets 200 and the first page, so a caller that pages wrongly may count records twice. `drafts?status=approved` gets 200 too, though there's no such filter.
17. **Idempotency keys have costs that README.md doesn't give.** Their replies stay in memory for a day, so 128 MB filled after 1,609 declarations of 50 lines with keys, and 3,282 without. After 100,000 keys in a day, a broker gets 429 `too_many`. That code and 409 `key_reused` aren't in the list of errors.
