# Notes

## Open questions about the spec
None.

## Rules that must always hold
These are in a client's words.

1. The freight shares add up to the charge, to the cent, and the same lines always get the same shares. So do the converted shares and the converted charge.
2. Nothing is lodged in my name unless my power of attorney is in force at that moment.
3. What's lodged is exactly what a supervisor saw and approved, with any rate and converted figures, and one approval is lodged only once.
4. A lodged version never changes, and stays readable.
5. Amendments are numbered 1, 2, 3 with no gaps, and none undoes another that its author never saw.
6. No other client can read my records, and nobody without a working token can read anything.
7. A declaration has only my own stored invoice lines, or parts of them, each once.
8. Where a record says who took a step and when, that's the truth, and nobody approves their own work.
9. No lodging raises what's declared of my invoice line above its quantity or value, even when two race. The lodging that takes its last units brings its parts to exactly its value.
10. A draft or version with no conversion shows nothing of one.
11. No new declaration takes goods from my corrected invoice while an invoice that it corrects is still declared, even when lodgings race.
12. Making or revising an amendment keeps each remaining line's quantity, unless the broker gives another.

## Other rules
README.md gives the main ones, and these are the rest.

### Reading
- A client can read their drafts, with any supervisor's note, as well as what was lodged. Another client's records get 404.
- A list of invoices shows `replaces` and `replaced_by`, but not the lines or `declarations`. `open=false` is the plain list.
- A declaration has the id of the draft that it was first lodged from.
- If old data has the same goods on two declarations, their invoice lists both.

### Figures
- An invoice or a statement has 1 to 999 lines. A quantity is a whole number from 1 to 999,999,999, and can't be null.
- An amount is 0 to 9,999,999,999.99, and a weight 0 to 999,999,999.999 kg. A rate is shown with six decimal places. More places are refused in any of them, and never rounded.
- Any three capital letters are a currency, and every currency has two decimal places. A null `conversion` is the same as none.
- A line's parts may together weigh a few grams less than the line. A part's value or weight may be zero, and then it gets no freight by that basis.
- `too_large` goes by the parts that are declared, after rounding.

### Which refusal comes first
- Making a draft judges its whole invoice lines first: `no_such_line` or `wrong_currency` for the first such line, then `repeated_line`, and then `nothing_to_spread_by`. It then judges its parts: `not_enough_left`, `nothing_to_spread_by`, `same_currency` and `too_large`.
- Making an amendment gets 404 or `outdated_amendment` before any of those.
- Revising gets 404, `stale_revision`, `wrong_status` or `outdated_amendment`, in that order, after the whole lines' refusals and before the parts'.
- Lodging gets those four first, then a power's refusal, `not_enough_left`, `balance_changed`, and last `correction_pending`.
- If several lines are short, the refusal names the first: in the request's order when drafting, and in the draft's when lodging. If several invoices are held up by forerunners, it names the first in the draft's order.

### Drafts
- An approved draft can still be returned, and a returned one can be submitted again unchanged.
- A draft keeps only its latest revision and its latest return. An amendment's reason can't be revised, so withdraw it and make another.
- A draft doesn't record who submitted or withdrew it, and revising, returning or withdrawing it erases its approval.
- Approval doesn't look at powers of attorney.
- Moving over is judged for each invoice by itself, so an amendment that moves over to one correction can still be refused for another.

### Powers of attorney
- A power covers both its first and last days, which are UTC days by the machine's clock. Setting that back into a power's dates puts an expired power in force again, but a revocation always stands.
- A lodging records the newest power that's in force, and a refusal says what's wrong with the newest.

### Memory
- Once memory is 75% full, a write that adds data gets 507, and from 70% so does one with a new idempotency key from someone who has used 1,000 that day. A revocation can use a small reserve beyond that, and a deactivation needs no room.
