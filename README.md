# swarm
Downloads one file from many peers, as BitTorrent does. You report what happens, and it tells you which blocks to request from whom, what to cancel, when to check a piece and whom to distrust. It does no I/O, so it fits any protocol and any check.

Turn its clock on and report the time, and it runs every timer for you, and sizes each peer's queue by its speed. In a simulation, a fast peer takes 13 seconds alone. With thirty slow ones helping, it takes 16 with the clock, and 72 without (tests/network.tests).

It finishes partial pieces first, then starts the rarest, and duplicates only the final few requests. When a piece fails, it works out who spoiled it.

## Using it
Add it with `stet add PATH/TO/swarm p2p/swarm`. This whole program downloads ten bytes from two pretend peers, which answer at once:

```stet
import p2p/swarm { Download, Layout, Options, Peer }

const original = "0123456789"

fn main() {
  layout = Layout.new(original.size, piece_size: 4, block_size: 2)
  options = Options { has_clock: true }
  var download = Download.new(layout, seed: Random.below(1 << 62), options)
  began = Clock.monotonic()
  var file = List.filled(layout.file_size, u8(0))

  download.offered(Peer(1), [0, 2])
  download.offered_all(Peer(2))

  // Run this loop after each report, or each batch of them.
  while download.next_action() is some(action) {
    match action {
      :request(peer, block) => {
        // Send the request. Wait for the network, but no later than `download.deadline()`, and
        // report the time first whenever you wake. Store a block only if you're told to.
        download.set_time((Clock.monotonic() - began).ms())
        if download.received(peer, block) {
          at = layout.start_of(block.piece) + block.offset
          file[at..][..block.size].copy_from(original.bytes[at..][..block.size])
        }
      }
      :cancel(_peer, _block) => {}  // Tell the peer.
      :check(piece) => {
        at = layout.start_of(piece)
        bytes = file[at..][..layout.size_of(piece)]
        passed = bytes == original.bytes[at..][..bytes.size]  // Really, compare its hash.
        download.checked(piece, bytes, passed)
      }
      :distrust(_peer) => {}  // Disconnect it.
      :hold(_peer, _piece) => {}  // There's nothing to do, since the clock times it.
    }
  }

  resumed = Download.resume(layout, "digits", download.resume_record("digits"), 0, options)
  Console.print("{file.utf8_lossy()} is done: {resumed.is_done()}")
}
```

[demo/main.stet](demo/main.stet) is a fuller client to start from, which waits for the deadline. It has a restart, and peers that leave, lie and sleep. To watch it, run `stet build demo/main.stet -o tmp/demo && tmp/demo`.

| Report | When | What follows |
|-|-|-|
| `set_time(now)` | Before other reports, and at the deadline | Requests and holds that have run out are ended |
| `offered(peer, pieces)`, `offered_all(peer)` | A peer has these pieces too | It may be asked for them |
| `received(peer, block)` | A block came, even a late one. Give the size that really came | Store it only if this returns true |
| `refused(peer, block)` | A peer turned a request down | It isn't asked for that piece until it offers it again, or you call `unpaused` |
| `timed_out(peer, block)` | A request took too long. The clock does this for you | It's canceled, and the peer gets one request at a time until it delivers |
| `paused(peer)`, `unpaused(peer)` | A peer chokes or unchokes you | A pause ends its requests |
| `left(peer)` | A peer disconnected | Its requests end, and its offers are forgotten |
| `checked(piece, bytes, passed)` | You checked a piece | It's complete, or it's fetched again. Peers may be distrusted |
| `gave_up(peer, piece)` | A hold took too long. The clock does this for you | The hold ends, and the next peer to be asked holds the piece. Nobody is blamed |

Read progress with `is_done()`, `is_complete(piece)`, `complete_count` and `is_distrusted(peer)`.

### The clock
- **The time** is in milliseconds since the download was made or resumed, so count from 0 again after a restart. An earlier time than the last is ignored, and everything else happens at the latest one. So report it before you take actions, or a new request's timer starts in the past.
- **`deadline()`** is the earliest time at which a request or a hold will run out, or none. Read it after you've taken the actions. It and `set_time` are cheap enough to call at every block.
- **A request** times out after `request_timeout` (30,000). A slower peer still delivers, since its late blocks are kept. Four that take 35 to 50 seconds a block finish 64 blocks in about 20 minutes (tests/network.tests). But each timeout can have another peer send the same block, and a peer that drops a block that it has begun when you cancel may never deliver one. So raise the timeout if your peers are that slow or your blocks are large.
- **A hold** is given up `hold_timeout` (120,000) after it began, or a block of its piece was last stored. Keep that above twice the request timeout, since a holder's other requests may be ahead in its queue. You can still call `timed_out` or `gave_up` sooner.
- **`speed_of(peer)`** is how many of its blocks you were told to store in the last 2,000 milliseconds. Its queue is one more than that, up to `queue_limit` (250).
- **A piece that fails** for the first time goes to the willing peer with the highest top speed, unless it's disputed (see Holds).

The clock is off unless you set `has_clock`. While it's off, `set_time` is ignored, speeds read 0, there's no deadline, each peer gets `queue_size` requests (16), and the timers are yours:
- Start one at each `:request`, and call `timed_out` if it runs out.
- Start a piece's timer afresh at each `:hold`, and restart it at each stored block of that piece. Allow longer than an ordinary pause or timeout. If it runs out, call `gave_up(peer, piece)`, unless the holder is busy delivering other pieces. If you never give up, you can wait forever.
- Stop that timer when you check the piece, or the holder is distrusted. `gave_up` is ignored unless that peer still holds that piece.

### Late blocks
A block is late if its sender has no open request for it, whether or not it ever had one. With the clock on or off, you're told to store it if it's exactly a missing block of a partial piece, and its sender has offered that piece since it last left. It then counts like any other, and other peers' requests for it are canceled. It doesn't undo a pause or a refusal.

So that liars can't use late blocks to stall a download, one is ignored if:
- another peer holds its piece
- its piece has failed three times, and its sender isn't the peer that was last asked for it

### What else to know
- **Peers** are numbers that you choose. Give a peer that comes back the same one, so that blame follows it.
- **Finish storing a piece's blocks before you check it,** and pass `checked` the bytes that you checked. Blame rests on them.
- **Holds.** A piece is disputed once it has failed twice, or two liars' blocks have been discarded from it. It's then held for one peer, so that it either passes or exposes that peer. Nobody else is asked for it, even while the holder pauses, refuses, times out or is gone.
  - The clock goes by that piece alone. A holder whose setbacks keep it from the piece for the whole hold timeout loses it, even if it delivers others. One that sends a block just in time keeps it, however slow that is.
  - A peer that's unwilling whenever the piece changes hands gets no turn. Nor may one that keeps reconnecting while it waits, since that sends it to the back of the line.
- **`resume_record(file_id)`** takes about a bit for each piece, and more for a partial one. Sync your file before you save it. It keeps no holds, times or speeds, and names no peers, so save those that you distrust yourself.
- **`layout.start_of` and `size_of` panic** if there's no such piece, so only use a peer's numbers once `received` has returned true.
- **`Options`**, the last argument of `new` and `resume`, also sets `endgame_blocks` (duplicates begin when 32 blocks are missing) and `endgame_copies` (2 peers for a block). `set_queue_size(peer, size)` sets one peer's queue, to 1 or more, whatever its speed or the limit.
- **Memory** is 8 bytes for each piece, a few bits more for each piece and peer, and 16 bytes for each block of a started piece. The clock adds a timer for each request and hold, and a count for each peer and each recent millisecond in which it delivered. Until a failed piece passes, it also keeps two digests for each block and each peer that sent it. Once a peer has been distrusted, it keeps an entry for each started piece and each peer with a block in it. If the sizes come from a stranger, look at `layout.piece_count()` and `layout.piece_size` before you start.

A 64 GiB file with 200 peers takes about 40 MB, and usually a microsecond or two of deciding for each 16 KiB block (test/large.stet). The clock adds about half a microsecond at most, with full queues and the time reported at every block (slow/large_with_clock.stet). A late block that cancels a request takes about 2 microseconds, since every peer is looked at (slow/large_and_late.stet), so peers that keep pausing with full queues can bring the average near that. The time grows in step with the file when many pieces fail (test/failures.stet), and when peers have runs of pieces (test/runs.stet). With every piece partial and then failing once, we measured under 2 microseconds a block and 730 MB. But at each request, a peer passes over any rarer partial pieces that it lacks or gives way on, 64 at a time. With every piece partial and peers that have runs, that came to 4 microseconds and 130 MB, and it grows with the number of partial pieces. Each pause, refusal, timeout, departure or give-up has every idle peer looked at again, which at that size can take half a millisecond, so disconnect a peer that floods you with them. Timeouts that come from one report of the time share that cost.

## Limits
- **Peers that are slower than the hold timeout may never finish a piece that a liar has touched.** While a liar stays connected, half of it can be too slow, since a peer that keeps timing out sends each block twice. Raise `request_timeout` above your slowest peer's time for a block, and keep `hold_timeout` above twice that.
- **A peer that has timed out can be kept out of a started piece** for as long as a slower one delivers it. Peers that have timed out also take their turns one at a time, so 20 silent ones can cost ten minutes. Disconnect peers that stay silent or crawl. To give a peer a fresh start, report that it left, and then its offers again.
- **Even peers that take 20 to 29 seconds a block leave many pieces partial, and send many blocks twice,** since a second request waits behind the first and times out. Raise both timeouts.
- **A refusal that only answers a cancellation can end a newer request for that block.** Don't report those.
- **A piece that can never pass, as with a wrong hash, gets every peer that supplies it distrusted.** If one piece keeps failing, check your hash and your disk, and resume from a record, which forgets the distrust. To skip the piece, leave it out of the offers that you report.
- **Partial pieces make the resume record larger,** by about six bytes for a piece of 16 blocks, so don't give it a fixed space. **A piece of millions of blocks makes the final few slow.** Use smaller pieces, or set `endgame_blocks` to 0.

## What's proved
- **Complete pieces.** A new download has none. A piece becomes complete exactly when `checked` accepts your report that it passed, and it stays complete. `checked` accepts a report exactly when the piece has all its blocks and the bytes are of its size.
- **Progress.** `complete_count` is always the number of complete pieces, and `is_done` is true exactly when every piece is complete. The pieces and their blocks cover a file of the size that you gave, and don't overlap.
- **Requests.** A peer is only asked for a piece that you've reported it offering since it last left. It's only asked for a block that's missing, and never once it's distrusted.
- **Storing blocks.** `received` returns true exactly when that peer has an open request for that block, or "Late blocks" says to store it. Otherwise it changes nothing.
  - A block that you're told to store was missing, so it's never in a piece that's being checked or has passed. It's put down to that peer, and no other block changes.
  - Every request for it ends, and no other does. It undoes no pause or refusal.
- **Checks.** You're only told to check a piece that has all its blocks, and it keeps them until its own check. Only `checked` discards stored blocks, and a piece that fails has none left.
- **Blame.** A peer becomes distrusted in exactly two cases, and `:distrust` names no other peer:
  - It supplied every block of a piece that fails.
  - A piece passes, and a block that the peer supplied for a failed check of it differs from the verified one. Blocks are compared by the SHA-256 of the bytes that you checked, and those from before a restart don't count.
- **Holds.** No other peer is asked for a piece while it's held, and `:hold` only names a piece's present holder.
  - A peer that's asked for a disputed piece holds it. A piece that's disputed when it has failed a check is held for the peer that was last asked for it, unless there's none or that peer is distrusted. No other hold begins. Failures from before a restart don't count.
  - A hold ends exactly when its piece is checked, its holder is distrusted, its time runs out or you give up on it. So no pause, refusal, request timeout or departure ends one.
  - Giving up blames nobody, and changes no stored block or open request.
- **Timers.** With the clock on, a report of the time ends exactly the requests and holds whose timeouts have passed, and the deadline is exactly when the next one will have. A request's timeout counts from when it was returned, and a hold's from when it began or a block of its piece was last stored. A time that's earlier than the last changes nothing. With the clock off, no time changes anything, and there's no deadline.
- **Resuming.** A download's own record is accepted, and gives back exactly its complete pieces and stored blocks (proved.stet).

These rules go by the package's own records, and keeping some of those is only tested: that no offer is forgotten, which requests are open, which pieces are partial, which peer was last asked, and how many liars' blocks a piece has lost, which is one of the two ways that it becomes disputed. It's also only tested that the clock's timeouts have the same other effects as yours, and come in order. Nothing proves that a peer is ever asked for anything, or that a download finishes.

The proofs never see your file. They rely on you storing a block only when you're told to, and reporting each check truly. They're about calls that return, and it isn't proved that the package never panics.

## What's only tested
**That a download finishes** while an honest peer keeps delivering, however many setbacks it has, so long as it gets its turn, and it delivers within the clock's timeouts or you run the timers. In tests/stalls.tests, one honest peer has to finish its pieces in over 14,000 small downloads, 5,000 of them with only the clock for timers, even if it's slow, keeps pausing, refusing, timing out and leaving, or pauses while it waits. Up to twelve other peers keep lying, refusing, pausing, going silent, sending blocks unasked, racing it for duplicates, reconnecting or being replaced by new ones, and the reports come in batches. In tests/busy_holder.tests, it takes longer over a piece than the hold timeout, while liars keep dropping in. In tests/network.tests, every honest peer may be slower than the request timeout, and liars have touched the pieces. Those tests know nothing of how peers are chosen.

A plain model judges every action of 6,000 random downloads, with liars, departures, holds, timers, late blocks, stale reports and restarts (tests/referee.tests). That and the example tests cover:
- partial pieces first, rarest first, whose turn it is, full queues, and the limits on duplicates
- that equally rare pieces are equally likely to be started, at every pick (tests/ties.tests)
- speeds, the queues that follow from them, and who gets a piece at its first failure
- which requests are open, cancellations, and that a peer isn't asked while it's paused or refusing
- that you're told of each piece to check, each distrusted peer and each new hold
- that a holder is asked again once it's willing, even after a timeout
- that no honest peer is blamed in a whole download
- that a check discards no other piece's blocks but a liar's
- refusing a record that's damaged or for another file

Memory doesn't grow with how long the trouble lasts (tests/stalls.tests), and neither many partial or held pieces nor long ones, nor 50,000 timers, make a download much slower (test/scaling.stet).
