# Notes

## Rules that must always hold
1. A piece counts as complete only after it has passed my check, and then it stays complete.
2. No peer is asked for a piece that it hasn't offered.
3. A peer is blamed only if it supplied a whole bad piece, or its block differs from the verified one.
4. My download finishes while an honest peer gets its turn and keeps delivering what I need, however many setbacks it has and whoever else leaves, refuses, goes silent or lies. With only the clock for timers, it has to deliver within the timeouts. With my own, I have to wait out its setbacks, and give up on holders that stop.
5. I don't download anything twice, apart from the final few blocks and data that's in doubt.
6. I'm only told to store a block that was missing, so I never overwrite one that's being checked or has passed. No request for it then stays open.
7. Resuming gives me back exactly what I had. A damaged record, or another file's, is refused.
8. No other peer is asked for a piece while it's held.
9. With the clock on, no request or hold outlives its timeout, and the clock never ends one early.

## Other rules that a user would notice
### Peers and actions
- A peer joins, unpaused, when it's first named in an offer, a pause or `set_queue_size`. Leaving forgets its pause, queue size, timeouts, speed and top speed.
- Cancellations are returned first, then peers to distrust, then checks, then new holds, and then requests.
- A request goes to the peer that has waited longest since it joined or was last asked. After a hold is given up, that may be the old holder.
- A refusal or a timeout is ignored unless its request is open, and giving up is ignored unless it names a piece and its present holder.
- `paused` and `left` end a peer's requests with no cancellations. Distrust cancels them, and a stored block cancels other peers' requests for it.
- Until it delivers a block, a peer that has timed out is kept out of a started piece while an unpaused peer offers it that has been connected for longer without a setback that ended a request. So a pause with no request open costs no peer its turn. A peer isn't kept out of a piece that it holds.
- Having a hold given up isn't a setback, and sending a late block doesn't count as being asked.

### Which piece comes next
- A piece's rarity counts the connected peers that offer it, including paused ones, but not those that refused it. Each time that a piece is started, it's drawn afresh by the seed.
- Among partial pieces the rarest comes first, and then the one with the fewest missing blocks. The seed doesn't break those ties.
- With the clock on, a hold that begins on a piece that has failed three times or more becomes its holder's focus, unless it already has one. Until that hold ends, the holder is asked for that piece before any other.
- A piece with no blocks stops being partial when its last request is refused, or its peer pauses, leaves or is distrusted. After a timeout or a failed check it stays partial, and so it does while it's held.
- Duplicates go by the blocks that the whole file is missing, including those that nobody offers. Only a peer with nothing else to fetch is given one, and never for a piece that has failed.

### Failed pieces and liars
- A piece that has failed once, and isn't disputed, is kept by one peer. That peer loses it by any later setback, even over another piece or if it's willing again at once. Then, or if there's no such peer, the next peer to be asked takes over. One that has timed out keeps nobody else out until it delivers.
  - With the clock off, the first keeper is the peer that was last asked for it, unless that has had a setback since.
  - With the clock on, it's the peer with the highest top speed, after any blame, and on a tie the one that has waited longest. Only peers that offer it count, unless they're paused, are refusing it, or have timed out and not delivered since.
- A piece stays disputed until it passes. Requests that were open when it became so stay open.
- A disputed piece that fails is held for the last peer asked even if that peer has paused or left.
- Distrust lasts as long as the Download, and covers peers that have left. A distrusted peer's offers are ignored, and its blocks in unfinished pieces are fetched again.

### The clock
- Everything happens at the latest time reported. Requests that are due together time out in the order they were made.
- A hold's timer restarts whoever sent the stored block, and runs on while the piece waits for its check.
- A deadline that's too large to express never comes.
- A block counts toward a speed until it's 2,000 milliseconds old, even if it has been discarded. A peer's top speed is the highest that its speed has been.
- A peer that has timed out gets one request at a time even if I've set its queue's size. A queue that shrinks cancels nothing.

### Resuming
- A piece that was waiting for its check is checked again.
- A record is refused if the file's id or any of its three sizes differs. Its checksum catches damage, and not forgery.
