# Notes

## Open questions
- **Should blame outlast a restart?** The spec asks for a compact record, and doesn't say how a peer is known from one run to the next. So the record names no peers, and a caller who wants lasting bans saves them itself.
- **How long does a refusal last?** The package has no clock, and asking again at once could loop. So it lasts until the caller says that the peer is willing again.

## Rules that must always hold
1. A piece counts as complete only after it has passed my check, and then it stays complete.
2. No peer is asked for a piece that it hasn't offered.
3. A peer is blamed only if it supplied a whole bad piece, or its block differs from the verified one.
4. My download never stalls while an honest, willing peer has what I need, whoever else leaves, refuses, goes silent or lies.
5. I don't download anything twice, apart from the final few blocks and data that's in doubt.
6. I'm never told to overwrite a block that's being checked or has passed.
7. Resuming gives me back exactly what I had. A damaged record, or another file's, is refused.
