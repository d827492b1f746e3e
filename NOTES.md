# Notes

## Open questions about the spec
None.

## Rules that must always hold
These are in a client's words.

1. The freight shares add up to the charge, to the cent, and the same lines always get the same shares. So do the converted shares and the converted charge.
2. Nothing is lodged in my name unless my power of attorney is in force at that moment.
3. What's lodged is exactly what a supervisor saw and approved, with any rate and converted figures, and one approval is lodged only once.
4. A lodged version never changes, and stays readable.
5. Amendments are numbered 1, 2, 3 with no gaps, and none undoes another that its author never saw.
6. No other client can read my records, and nobody without a working token can read anything.
7. A declaration has only my own stored invoice lines, or parts of them, each once.
8. Where a record says who took a step and when, that's the truth, and nobody approves their own work.
9. No lodging raises what's declared of my invoice line above its quantity or value, even when two race. The lodging that takes its last units brings its parts to exactly its value.
10. A draft or version with no conversion shows nothing of one.
11. No new declaration takes goods from my corrected invoice while an invoice that it corrects is still declared, even when lodgings race.
12. Making or revising an amendment keeps each remaining line's quantity, unless the broker gives another.

## Other rules
- The administrator manages clients and users, and can't read a client's records with that token. All staff work for all clients.
- A user has one role, for good. To replace a lost token, deactivate the user and add another.
- A client can read their drafts, with any supervisor's note, as well as what was lodged. Another client's records get 404.
- A client's users may have 32 requests open between them, so that they can't crowd out the staff.
- An invoice can't be changed. To correct one, store another that `replaces` it, which may have another supplier, number or currency.
- Duplicates that were stored before they were refused stay, and each can be declared or replaced.
- A list of invoices shows `replaces` and `replaced_by`, but not the lines or `declarations`. `open=false` is the plain list.
- A quantity is a whole number from 1 to 999,999,999, and can't be null.
- Each part's weight is rounded down by itself, so a line's parts may weigh a few grams less than the line. A part's value or weight may be zero.
- Making or revising a draft only gets `not_enough_left` if nothing else refuses it. The exceptions are `nothing_to_spread_by`, where it's only the parts that are all zero, and `same_currency` and `too_large`, which come last, in that order.
- If several lines are short, the refusal names the first: in the request's order when drafting, and in the draft's when lodging. If several invoices are held up by forerunners, it names the first in the draft's order.
- Moving over is judged for each invoice by itself, so an amendment that moves over to one correction can still be refused for another.
- All of a statement's invoices have to be in the freight's currency, whatever it's converted to, and what's left of them is counted in that. Every currency has two decimal places.
- A rate is 0.000001 to 999,999.999999, and is shown with six decimal places. More are refused, and never rounded. A null `conversion` is the same as none.
- A line's value and the freight charge are each multiplied by the rate, and rounded to the nearest cent, with a half going up. The other converted figures are sums.
- The converted charge is spread afresh, just as the original is, by the lines' weights or unconverted values. So a line's converted freight needn't be its shown share times the rate: 100.00 over three equal lines is 33.34, 33.33 and 33.33, and at a rate of 150 it's 5,000.00 each.
- `too_large` goes by the converted customs value of the parts that are declared, after rounding, which may be up to 9,999,999,999,999.99.
- A conversion belongs to its statement, so a revision or an amendment that gives none has none.
- An invoice or a statement has 1 to 999 lines. An amount is 0 to 9,999,999,999.99, and a weight 0 to 999,999,999.999 kg. More decimal places are refused, and never rounded.
- A line's customs value is its value plus its share of the freight.
- Freight can't be spread by a basis that's zero on every line, unless the charge is zero too.
- A draft goes from `preparing` to `submitted`, and then to `returned` or `approved`. Until it's `lodged` or `withdrawn`, which are final, it can be revised, which takes it back to `preparing`. An approved draft can still be returned, and a returned one can be submitted again unchanged.
- A draft keeps only its latest revision and its latest return. An amendment's reason can't be revised, so withdraw it and make another.
- A draft doesn't record who submitted or withdrew it, and revising, returning or withdrawing it erases its approval.
- An approval outlasts its supervisor's deactivation. To stop that draft from being lodged, another supervisor has to return it.
- Approval doesn't look at powers of attorney. A draft whose lodging is refused stays approved.
- An amendment is lodged under a power of attorney that's in force at that moment, as an original is.
- Staff record a revocation for the client, who can't make one. It ends only that power, so if two overlap, each has to be revoked.
- A power's days are UTC days, by the machine's clock. Setting that back into a power's dates puts an expired power in force again, but a revocation always stands.
- A power covers both its first and last days, and a revocation takes effect at once. A lodging records the newest power that's in force, and a refusal says what's wrong with the newest.
- Once memory is 75% full, a write that adds data gets 507, and from 70% so does one with a new idempotency key from someone who has used 1,000 that day. A revocation can use a small reserve beyond that, and a deactivation needs no room.
- A disk that takes no writes refuses a revocation too, with 507. The power stays in force until it's sent again.
- A declaration has the id of the draft that it was first lodged from.
- A declaration can't be cancelled, or amended down to no lines. That's so even if all its lines were already lodged on another before that was refused, and then its invoices list both.
