# Notes

## Open questions about the spec
- **Does an amendment need a power of attorney too?** The spec asks for one at lodging. An amendment is also filed in the client's name, so here it's approved, and then lodged under a power that's in force at that moment.
- **Whose midnight ends a power of attorney?** The spec names no time zone, so its days are UTC days.
- **May a client revoke their own power of attorney?** The spec only lets clients read, so staff record a revocation for them.
- **Does revoking one power end the client's others?** Here it doesn't. If two overlap, each has to be revoked.
- **May one invoice line be on two declarations, or one invoice be stored twice?** The spec doesn't forbid either, so neither is refused. It's for the supervisor to notice.

## Rules that must always hold
1. The freight shares add up to the charge, to the cent, and the same lines always get the same shares.
2. Nothing is lodged in my name unless my power of attorney is in force at that moment.
3. What's lodged is exactly what a supervisor saw and approved.
4. A lodged version never changes, and stays readable.
5. Amendments are numbered 1, 2, 3 with no gaps, and none undoes another that its author never saw.
6. No other client can read my records, and nobody without a working token can read anything.
