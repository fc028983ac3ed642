# Notes

## Rules that must always hold
1. A piece counts as complete only after it has passed my check, and then it stays complete.
2. No peer is asked for a piece that it hasn't offered.
3. A peer is blamed only if it supplied a whole bad piece, or its block differs from the verified one.
4. My download finishes while an honest peer gets its turn and keeps delivering what I need, however many setbacks it has and whoever else leaves, refuses, goes silent or lies. With only the clock for timers, it has to deliver within the timeouts. With my own, I have to wait out its setbacks, and give up on holders that stop.
5. I don't download anything twice, apart from the final few blocks and data that's in doubt.
6. I'm only told to store a block that was missing, so I never overwrite one that's being checked or has passed. No request for it then stays open.
7. Resuming gives me back exactly what I had. A damaged record, or another file's, is refused.
8. No other peer is asked for a piece while it's held.
9. With the clock on, no request or hold outlives its timeout, and the clock never ends one early.

## Other rules that a user would notice
- A peer joins, unpaused, when it's first named in an offer, a pause or `set_queue_size`. Leaving forgets its pause, queue size, timeouts, speed and top speed.
- A refusal or a timeout of a request that has already ended, or was never made, is ignored.
- A block is late if its sender has no open request for it, whether or not it ever had one. A late block is stored if it's exactly a missing block of a partial piece, and its sender is connected and has offered that piece since it last left, even if it has paused, refused or timed out since. But it's ignored if another peer holds its piece, or if that has failed three times and its sender isn't the peer that was last asked for it. One that's ignored changes nothing. The clock makes no difference.
- A late block that's stored counts like any other. It cancels other peers' requests for it, adds to its sender's speed, and is a delivery after a timeout. It doesn't undo a pause or a refusal, or count as being asked.
- `paused` and `left` end a peer's requests with no cancellations. Distrust cancels them.
- Cancellations are returned first, then peers to distrust, then checks, then new holds, and then requests. A hold that has already ended isn't announced. A request goes to the peer that has waited longest since it joined or was last asked.
- A piece's rarity counts the connected peers that offer it, including paused ones, but not those that refused it. Each time that a piece is started, it's drawn afresh by the seed, and those that tie are equally likely.
- Among partial pieces the rarest comes first, and then the one with the fewest missing blocks. The seed doesn't break those ties.
- With the clock on, a hold that begins on a piece that has failed three times or more becomes its holder's focus, unless it already has one. Until that hold ends, the holder is asked for that piece before any other. Otherwise liars could spoil two pieces by turns forever, each while a slow honest peer worked on the other.
- A piece with no blocks stops being partial when its last request is refused, or its peer pauses, leaves or is distrusted. After a timeout or a failed check it stays partial, and so it does while it's held.
- A setback is a pause, a refusal, a timeout or a departure. Until it delivers a block, a peer that has timed out is kept out of a started piece while an unpaused peer offers it that has been connected for longer without a setback that ended a request. So a pause with no request open costs no peer its turn. A peer isn't kept out of a piece that it holds.
- A refusal lasts until I say that the peer is willing again.
- Duplicates go by the blocks that the whole file is missing, including those that nobody offers. Only a peer with nothing else to fetch is given one.
- A piece that has failed is fetched again in full, and is never duplicated. After its first failure it goes to one peer, unless it's disputed. That peer loses it by any later setback, even over another piece or if it's willing again at once. Then, or if there's no such peer, the next peer to be asked takes over.
  - With the clock off, it's the peer that was last asked for it.
  - With the clock on, it's the peer with the highest top speed, after any blame, and on a tie the one that has waited longest. Only peers that offer it count, unless they're paused, are refusing it, or have timed out and not delivered since.
- A piece is disputed once it has failed twice, or two liars' blocks have been discarded from it, and until it passes. Any peer that's asked for a disputed piece holds it, so only its holder gets duplicates of it. Requests that were already open stay open.
- A disputed piece that fails is held for the peer that was last asked for it, even if that peer has paused or left. If that peer is distrusted, or nobody has been asked since a restart, the next peer to be asked holds it.
- A hold ends only when its piece is checked, its holder is distrusted, or I or the clock give up. After the last two, the next peer to be asked holds the piece. That's whoever has waited longest, even if the old holder has had no setback, and it may be the same peer.
- Giving up blames nobody, isn't a setback, and leaves stored blocks and open requests alone. It's ignored unless it names a piece and its present holder.
- The time starts at 0 when a download is made or resumed, and an earlier time than the last is ignored. Everything else happens at the latest time reported.
- A request times out once the request timeout has passed since it was returned, as if I had reported that. Those that are due together time out in the order they were made.
- A hold is given up once the hold timeout has passed since it began or a block of its piece was last stored, whoever sent that. Its timer runs on while the piece waits for its check.
- A deadline that's too large to express never comes.
- A peer's speed counts the blocks that I was told to store from it less than 2,000 milliseconds ago, even if they've been discarded since. Its top speed is the highest that this has been.
- With the clock on, a peer's queue is its speed plus one, up to the limit. A size that I set for it wins, even above the limit, and a peer that has timed out still gets one request at a time. A queue that shrinks cancels nothing.
- Distrust lasts as long as the Download, and covers peers that have left. A distrusted peer's offers are ignored, and its blocks in unfinished pieces are fetched again.
- Blame, holds, times, speeds and counts of failures and discards don't outlast a restart, and nobody is blamed for a block that was stored before one. A piece that was waiting for its check is checked again.
- A resume record is refused if the file's id or any of its three sizes differs. Its checksum catches damage, and not forgery.
