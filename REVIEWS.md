# Reviews

## 2027-01-06, of c0cb822

**No bug found.**

### Tried, on the built server
- 20,000 random steps against a separate model in exact integers: parts, corrections, revisions, rival amendments and conversions, with ties, zeros and the largest amounts and rates. Every figure, refusal and balance agreed, and so did the paged lists.
- The edges of rates, quantities, version numbers and a power's dates. Exponents, misspelled and repeated fields, and odd or very long text.
- Reading with another client's token, the administrator's, a deactivated one and none. Page cursors from other lists and other clients.
- Retries, and an idempotency key reused with another body, path or user. Races of eight lodgings, and of eight amendments.
- Stopping and killing the server while busy. All 4,635 lodgings that it had answered were kept, and a retry of each got its first reply.
- Declarations of 999 lines, from one invoice and from 999, each amended 30 times. The drafts and lodgings that were timed took under 0.1 s.
- Both folders of old data, with an amendment that adds a conversion to each declaration.
- A damaged, missing or shortened journal, and a second server on the same folder. It refuses to start, except that after a kill it drops a last write that was cut short, and logs that. A linked data folder works.

Not tried: a full disk, full memory, or a clock that's set back.

### For the owner to decide
Each of these was seen, and could hurt a user. The worst come first. README.md or NOTES.md gives the rule behind 1 to 7.

1. **The same goods can be declared twice after a correction.** Lodge an invoice's line, store an invoice that `replaces` it, and lodge the new line on a new declaration. Both get 201. The ticket on corrections accepted this.
2. **An invoice that's typed a little differently isn't a duplicate.** One supplier's `"A-1"`, `"A-1 "` and `"a-1"` were all stored and lodged, so a stray space can have a client pay duty twice.
3. **A revocation may not stop lodging.** With two powers in force, revoking the newer leaves lodging possible under the older, and the reply doesn't mention that one. The client can't revoke either (403).
4. **An approval outlasts its supervisor.** A draft is lodged after its approver was deactivated. That matters if the reason was a stolen token, and more so since a declaration can't be cancelled.
5. **A light part can escape its freight.** Take 1 of 1,000 units that weigh 0.900 kg in all, and another line of 0.001 kg, with freight of 100.00 by weight. The part rounds down to 0.000 kg, as its ticket asked, so the shares are 0.00 and 100.00. By true weight they'd be 47.37 and 52.63.
6. **A line's converted freight isn't its shown share times the rate.** Shares of 33.34, 33.33 and 33.33 at 150 become 5,000.00 each, where a check by hand gives 5,001.00, 4,999.50 and 4,999.50. This is the open question in NOTES.md.
7. **A draft's history is lost.** Withdrawing an approved draft erases who approved it, and doesn't record who withdrew it.
8. **Any three capital letters are a currency,** always with two decimal places. A draft with a conversion to `EUT`, a slip for `EUR`, gets 201.
9. **Swapping the data folder under a running server can strand a lodging.** With the folder renamed and a copy put in its place, a lodging sent at once got 201. Two seconds later writes got 503, and the log said why, though `/healthz` still gave 200. After a restart that declaration got 404, since it was only in the renamed folder. It isn't counted as a bug, since it takes an operator's mistake, it's logged, and the data still exists.
