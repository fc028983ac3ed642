# swarm
This package downloads one file from many peers, as BitTorrent does. You report what happens, and it tells you what to request from whom, what to cancel, when to check and whom to distrust. It does no I/O, so it fits any protocol and any check.

The file is cut into *pieces*, which you check, and each piece into *blocks*, which you request. The package finishes partial pieces first, then starts the rarest, and duplicates only the final few requests. When a piece fails its check, it works out who spoiled it.

A first client only needs the next section. Before you rely on one, read the [limits](#limits), [what's proved](#whats-proved) and [what's only tested](#whats-only-tested).

## Downloading a file
Add the package with `stet add PATH/TO/swarm p2p/swarm`. This whole program downloads ten bytes from two pretend peers, and prints `0123456789 is done: true`.

```stet
import p2p/swarm { Download, Layout, Options, Peer }

const original = "0123456789"

fn main() {
  layout = Layout.new(original.size, piece_size: 4, block_size: 2)
  options = Options { has_clock: true }
  var download = Download.new(layout, seed: Random.below(1 << 62), options)
  began = Clock.monotonic()
  var file = List.filled(layout.file_size, u8(0))

  download.offered(Peer(1), [0, 2])
  download.offered_all(Peer(2))

  // Run this loop after each report, or each batch of them.
  while download.next_action() is some(action) {
    match action {
      :request(peer, block) => {
        // Send the request. Wait for the network, but no later than `download.deadline()`, and
        // report the time first whenever you wake. Store a block only if you're told to.
        download.set_time((Clock.monotonic() - began).ms())
        if download.received(peer, block) {
          at = layout.start_of(block.piece) + block.offset
          file[at..][..block.size].copy_from(original.bytes[at..][..block.size])
        }
      }
      :cancel(_peer, _block) => {}  // Tell the peer.
      :check(piece) => {
        at = layout.start_of(piece)
        bytes = file[at..][..layout.size_of(piece)]
        passed = bytes == original.bytes[at..][..bytes.size]  // Really, compare its hash.
        download.checked(piece, bytes, passed)
      }
      :distrust(_peer) => {}  // Disconnect it.
      :hold(_peer, _piece) => {}  // There's nothing to do, since the clock times it.
    }
  }

  resumed = Download.resume(layout, "digits", download.resume_record("digits"), 0, options)
  Console.print("{file.utf8_lossy()} is done: {resumed.is_done()}")
}
```

[demo/main.stet](demo/main.stet) is a fuller client to start from, with a restart and peers that leave, lie and sleep. To watch it, run `stet build demo/main.stet -o tmp/demo && tmp/demo`.

### What to report
| Call | When |
|-|-|
| `set_time(now)` | You wake, for the network or at `deadline()`. |
| `offered(peer, pieces)`, `offered_all(peer)` | A peer has these pieces, as well as any that it offered before. |
| `received(peer, block)` | A block comes, even unasked. Give the size that really came, and store it only if this returns true. |
| `checked(piece, bytes, passed)` | You've stored all of a piece and checked it. Pass the bytes that you checked, since blame rests on them. |
| `refused(peer, block)` | A peer turns a request down. It isn't asked for that piece until it offers it again, or you call `unpaused`. |
| `paused(peer)`, `unpaused(peer)` | A peer chokes or unchokes you. A pause ends its requests. |
| `left(peer)` | A peer disconnects. Its requests end, and its offers are forgotten. |

Read progress with `is_done()`, `is_complete(piece)`, `complete_count` and `is_distrusted(peer)`.

### What to get right
- **Peers are numbers that you choose.** Give a peer that comes back the same one, so that blame follows it.
- **Report the time before anything else,** or a new request's timer starts in the past. Count milliseconds from when the download was made or resumed. Once you've taken the actions, `deadline()` says when the next timer runs out, if any will.
- **Only use a peer's numbers once `received` has returned true.** `layout.start_of` and `size_of` panic if there's no such piece.
- **Sync your file before you save `resume_record(file_id)`.** The record only says which pieces and blocks you have, so save the peers that you distrust yourself.

## Options
`Options` is the last argument of `new` and `resume`.

| Option | Default | What it does |
|-|-|-|
| `has_clock` | false | The package runs every timer for you, and sizes each peer's queue by its speed. |
| `request_timeout` | 30,000 | The clock cancels a request after this long. The peer then gets one request at a time until it delivers. |
| `hold_timeout` | 120,000 | The clock gives up on a hold after this long. |
| `queue_limit` | 250 | With the clock on, a peer gets one more request than its speed, up to this many. |
| `queue_size` | 16 | With the clock off, a peer gets this many requests. |
| `endgame_blocks` | 32 | Duplicates begin when this many blocks are missing. |
| `endgame_copies` | 2 | This many peers may then be asked for one block. |

A peer's speed, `speed_of(peer)`, is how many of its blocks you were told to store in the last 2,000 milliseconds. `set_queue_size(peer, size)` sets one peer's queue to 1 or more, whatever its speed or the limit.

Most clients should turn the clock on. In a simulation, a fast peer takes 13 seconds alone. With thirty slow ones helping, it takes 16 with the clock and 72 without (tests/network.tests).

## When peers misbehave
### Failed pieces and holds
A piece that fails is fetched again from one peer, so that it either passes or exposes that peer. At first, another peer can take over after a *setback*, which is a pause, a refusal, a timeout or a departure.

A piece is *disputed* once it has failed twice, or two liars' blocks have been discarded from it. It's then *held* for one peer, and nobody else is asked for it, whatever setbacks the holder has. A hold's timeout counts from when it began or a block of its piece was last stored. When a hold is given up, nobody is blamed, and the next peer to be asked holds the piece.

### Late blocks
A block is *late* if its sender has no open request for it, whether or not it ever had one. You're told to store it if it's exactly a missing block of a partial piece, and its sender has offered that piece since it last left. It then counts like any other.

So that liars can't stall a download, a late block is ignored if another peer holds its piece. Between holds, a piece that has failed three times only takes one from the peer that was last asked for it.

### Running your own timers
With the clock off, `set_time` is ignored, speeds read 0, there's no deadline, and the timers are yours. With it on, you can still make these two calls sooner than it would.
- Start a timer at each `:request`, and call `timed_out(peer, block)` if it runs out.
- Start a piece's timer afresh at each `:hold`, and restart it at each stored block of that piece. Stop it when you check the piece or the holder is distrusted. Allow longer than an ordinary pause or timeout. If it runs out, call `gave_up(peer, piece)`, unless the holder is busy delivering other pieces. If you never give up, you can wait forever.

## Limits
- **Slow peers and large blocks need longer timeouts.** Raise `request_timeout` above your slowest peer's time for two blocks, since a second request waits behind the first. Keep `hold_timeout` above twice `request_timeout`. This is what happens with the defaults:
  - Peers that take 20 to 29 seconds a block leave many pieces partial, and send many blocks twice.
  - Peers that are slower than the request timeout still deliver, since late blocks are kept. But each timeout can have another peer send the same block, and a peer that drops a half-sent block when you cancel may never deliver one.
  - Peers that are slower than the hold timeout may never finish a piece that a liar has touched. While a liar stays connected, half of it can be too slow, since they send each block twice.
- **A peer that has timed out can be kept out of a started piece** for as long as a slower one delivers it. Such peers also take their turns one at a time, so 20 silent ones can cost ten minutes. Disconnect peers that stay silent or crawl. To give a peer a fresh start, report that it left, and then its offers again.
- **The clock times a hold by its own piece alone.** A holder that's kept from that piece for the whole timeout loses it, even if it delivers others. One that sends a block just in time keeps it, however slow that is.
- **A peer gets no turn at a held piece if it's unwilling whenever that changes hands.** Nor may one that keeps reconnecting, since that sends it to the back of the line.
- **A refusal that only answers a cancellation can end a newer request for that block.** Don't report those.
- **A piece that can never pass, as with a wrong hash, gets every peer that supplies it distrusted.** Check your hash and your disk, and resume from a record, which forgets the distrust. To skip the piece, leave it out of the offers that you report.
- **The resume record has no fixed size.** It takes about a bit for each piece, and six bytes more for a partial piece of 16 blocks.
- **A piece of millions of blocks makes the final few slow.** Use smaller pieces, or set `endgame_blocks` to 0.

## Costs
These were measured on a 64 GiB file with 200 peers and 16 KiB blocks (test/large.stet and slow/).

| Download | Microseconds for each block | Memory |
|-|-|-|
| An ordinary one | 1 or 2, and up to 0.5 more with the clock | 40 MB |
| Every block is late, and cancels a request | about 2 | |
| Every piece is partial, and then fails once | under 2 | 730 MB |
| Every piece is partial, and peers have runs of pieces | 4 | 130 MB |

- The last time grows with the number of partial pieces, since each request passes over the rarer ones that its peer can't help with, 64 at a time.
- A late block that cancels a request has every peer looked at. Peers that keep pausing with full queues send many of those.
- Each setback or give-up has every idle peer looked at again, which can take half a millisecond, so disconnect a peer that floods you with them. Timeouts from one report of the time share that cost.

Memory is 8 bytes for each piece, a few bits for each piece and peer, and 16 bytes for each block of a started piece. If the sizes come from a stranger, look at `layout.piece_count()` and `layout.piece_size` before you start. Three things add to it:
- The clock keeps a timer for each request and hold, and a count for each peer and each recent millisecond in which it delivered.
- Until a failed piece passes, it keeps two digests for each block and each peer that sent it.
- Once any peer is distrusted, there's an entry for each started piece and each peer with a block in it.

## What's proved
- **Complete pieces.** A new download has none. A piece becomes complete exactly when `checked` accepts your report that it passed, and it stays complete. `checked` accepts a report exactly when the piece has all its blocks and the bytes are of its size.
- **Progress.** `complete_count` is the number of complete pieces, and `is_done` is true exactly when every piece is complete. The pieces and their blocks cover the file, and don't overlap.
- **Requests.** A peer is only asked for a missing block of a piece that it has offered since it last left, and never once it's distrusted.
- **Storing blocks.** `received` returns true exactly when that peer has an open request for that block, or "Late blocks" says to store it. Otherwise it changes nothing. A stored block was missing, so it's never in a piece that's being checked or has passed. It's put down to its sender, and every request for it ends. No other block or request changes, and no pause or refusal is undone.
- **Checks.** You're only told to check a piece that has all its blocks, and it keeps them until its own check. Only `checked` discards stored blocks, and a piece that fails has none left.
- **Blame.** A peer becomes distrusted in exactly two cases, and `:distrust` names no other peer. Either it supplied every block of a piece that fails, or a piece passes and a block that the peer supplied for a failed check of it differs from the verified one. Blocks are compared by SHA-256, and those from before a restart don't count.
- **Holds.** No other peer is asked for a piece while it's held, and `:hold` only names the present holder.
  - A hold begins in just two ways. A peer that's asked for a disputed piece holds it. A piece that's disputed after a failed check is held for the peer that was last asked for it, unless there's none or it's distrusted. Failures from before a restart don't count.
  - A hold ends exactly when its piece is checked, its holder is distrusted, or you or the clock give up. `gave_up` blames nobody, and changes no stored block or open request.
- **Timers.** With the clock on, a report of the time ends exactly the requests and holds whose timeouts have passed, and the deadline is exactly when the next one will have. A request's timeout counts from when it was returned. A time changes nothing if it's earlier than the last. With the clock off none does, and there's no deadline.
- **Resuming.** A download's own record is accepted, and gives back exactly its complete pieces and stored blocks (proved.stet).

These proofs go by the package's own records, and never see your file. They rely on you storing a block only when you're told to, and reporting each check truly. Nothing proves that the package never panics, or that a peer is ever asked for anything.

## What's only tested
**It's only tested that a download finishes** while an honest peer gets its turn and keeps delivering, within the clock's timeouts or yours. In over 15,000 small downloads, one honest peer that's slow or keeps having setbacks has to finish among up to twelve others that lie, stall and reconnect (tests/stalls.tests). Slower peers face liars in tests/busy_holder.tests and tests/network.tests. None of these tests knows how peers are chosen.

A plain model judges every action of 6,000 random downloads (tests/referee.tests). With the example tests, it checks these rules:
- The records that the proofs go by are right about the offers, the open requests, the partial pieces, who was last asked, and how many liars' blocks a piece has lost.
- Partial pieces come first and then the rarest, and equally rare ones are equally likely to be started.
- Peers are asked in turn, their queues are kept full and follow their speeds, and duplicates keep to their limits.
- A peer isn't asked while it's paused or refusing, a failed piece goes to the right peer, and a holder is asked again once it's willing.
- The clock's timeouts come in order, and have the same other effects as yours.
- You're told of each cancellation, piece to check, distrusted peer and new hold.
- No honest peer is blamed in a whole download, and a check discards no other piece's blocks but a liar's.
- A record is refused if it's damaged or for another file.

The costs are only tested too. Memory doesn't grow with how long the trouble lasts (tests/memory.tests). The time grows in step with the file when many pieces fail or peers have runs of pieces, and neither many partial, held or long pieces nor 50,000 timers make a download much slower (test/).
