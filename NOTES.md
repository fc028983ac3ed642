# Notes

## Open questions
- **Must rule 4 hold for an honest peer that keeps having setbacks? Today it doesn't.** A willing peer is taken to be one that, from some point on, stays connected and delivers what it's asked for before it times out. Take an honest peer and one that corrupts everything, each pausing or timing out after every 15 blocks. They hand a piece of 16 blocks back and forth, it fails forever, and nobody is blamed. The package has no clock, so it can't tell a peer that will be back from one that has paused for good. For now the caller has to step in (README.md). Each of the other ways asks something new of every caller:
  - Keep one peer's blocks when a piece fails, so that its share grows from one try to the next. A caller could then no longer throw a failed piece's bytes away, and one that did would get an honest peer blamed.
  - Hold a failed piece for its peer through setbacks, until the caller reports that it has waited long enough. A caller that never did would stall on a peer that pauses for good. This is the simpler one.
- **Should blame outlast a restart?** The spec asks for a compact record, and doesn't say how a peer is known from one run to the next. So the record names no peers, and a caller who wants lasting bans saves them itself.
- **How long does a refusal last?** The package has no clock, and asking again at once could loop. So it lasts until the caller says that the peer is willing again.

## Rules that must always hold
1. A piece counts as complete only after it has passed my check, and then it stays complete.
2. No peer is asked for a piece that it hasn't offered.
3. A peer is blamed only if it supplied a whole bad piece, or its block differs from the verified one.
4. My download never stalls while an honest, willing peer has what I need, whoever else leaves, refuses, goes silent or lies.
5. I don't download anything twice, apart from the final few blocks and data that's in doubt.
6. I'm never told to overwrite a block that's being checked or has passed.
7. Resuming gives me back exactly what I had. A damaged record, or another file's, is refused.

## Other rules that a user would notice
- A peer joins, unpaused, when it's first named in an offer, a pause or `set_queue_size`. Leaving forgets its pause, queue size and timeouts.
- A report about a request that has already ended, or was never made, is ignored. So a block that comes after its cancellation isn't stored, unless that peer has been asked for it again.
- `paused` and `left` end a peer's requests with no cancellations. Distrust cancels them.
- Cancellations are returned first, then peers to distrust, then checks, and then requests. A request goes to the peer that has waited longest since it joined or was last asked.
- A piece's rarity counts the connected peers that offer it, including paused ones, but not those that refused it. The seed breaks ties.
- Among partial pieces the rarest comes first, and then the one with the fewest missing blocks.
- A piece with no blocks stops being partial when its last request is refused, or its peer pauses, leaves or is distrusted. After a timeout or a failed check it stays partial.
- A setback is a pause, a refusal, a timeout or a departure. Until it delivers a block, a peer that has timed out is kept out of a started piece while an unpaused peer offers it that has been connected for longer without a setback.
- Duplicates go by the blocks that the whole file is missing, including those that nobody offers. Only a peer with nothing else to fetch is given one.
- A piece that has failed is fetched again in full, from the peer that was last asked for it, and is never duplicated. That peer loses it by any setback, even over another piece or if it's willing again at once, and the next peer to be asked takes over.
- Distrust lasts as long as the Download, and covers peers that have left. A distrusted peer's offers are ignored, and its blocks in unfinished pieces are fetched again.
- Nobody is blamed for a block that was stored before a restart. A piece that was waiting for its check is checked again.
- A resume record is refused if the file's id or any of its three sizes differs. Its checksum catches damage, and not forgery.
