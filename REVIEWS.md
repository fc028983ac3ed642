# Reviews

## 2027-01-07, at cdb6a94
I ran about 9,000 downloads over a simulated network, from peers that take 1 to 200 seconds a block, with up to three liars. I also timed files with many failed pieces or one long one, and ran the README's example and the demo. I tried an empty file, extreme sizes, times and options, and a record with each bit flipped and cut at each length. Every download finished when its honest peers sent a block within the request timeout. Nothing panicked, and no damaged record was accepted.

Unless I say otherwise, the clock is on, the other options have their defaults, a piece has 16 one-byte blocks, and I take all the actions after each batch of reports. Slow peers behave as in the ticket's case 8 (`Plodder` in tests/network.tests).

### Bugs
**1. One piece that two liars have touched stops slow peers from fetching the rest of the file.**
- **Input:** `Layout.new(256, 16, 1)`, with seed 0. At time 0, a liar offers piece 0, supplies the block that it's asked for, and leaves. It offers piece 1 and supplies each block as it's asked. That fails, and it's distrusted. A second liar does the same. Then two honest peers offer everything, and take 41 and 45 seconds a block.
- **Right answer:** at least the other 15 pieces complete. The README says that a slower peer still delivers, and only warns that it may never finish "such a piece", which here is piece 0. With just one liar, all 16 are done in 9,172 seconds.
- **What it did:** after 48 hours, 1 piece of 16 was complete. The peers had sent 5,777 good blocks and 39 were stored, the last at 1,273 seconds. Seeds 1 to 3 did the same, as did peers that take 35 and 40 seconds.
- **It needs no cunning.** With two liars that only answer their requests with junk, and two to six honest peers at 35 to 50 seconds, 9 of 500 downloads of 16 pieces stalled. In the one that I traced, both liars were distrusted and 2 pieces were complete. The peers then sent one block 5,660 times, and it was ignored each time.

**2. When many pieces fail once, deciding takes minutes, and grows with the square of their number.**
- **Input:** 262,144 pieces, as in the README's 64 GiB file. For every hundredth piece, a liar offers it, supplies one bad block and leaves. I save a record and resume from it. Then 200 honest peers offer everything, and each answers one request every 10 simulated milliseconds. So 2,622 pieces fail once, and none is held.
- **Right answer:** about the 10 seconds that the same run takes when those blocks are good, since only 1% more blocks are fetched. The README gives 30 microseconds a block as its worst, with half the pieces failed, and says that many partial or held pieces don't make a download much slower.
- **What it did:** it took 476 seconds, or 113 microseconds a block.
- **It grows.** With 50 peers and a bad block in every piece, 4,096 pieces took 8 seconds, 8,192 took 30, 16,384 took 115 and 32,768 took 449. With good blocks, the last took 2. These runs shared the machine.
- **It needs neither the clock nor a restart.** With the clock off, 8,192 pieces took 13 seconds, against 0.07 with good blocks. With the clock on, no restart and a new liar for each piece, they took 78.

### For the owner to decide
These follow from rules or gaps in README.md or NOTES.md, but could hurt a user.
1. **Should two liars be able to cost slow peers a piece for good?** This is the first open question in NOTES.md, and would remain once bug 1 is mended. With that bug's liars, seed 1 and the four peers of case 8, the download was still one block short after 48 hours. Both liars were distrusted at the start.
2. **Should one liar be able to do so, if peers are slower than the hold timeout?** Two honest peers take 130 and 140 seconds a block, and a liar answers every request with junk in 20. Of two pieces, one was unfinished after 24 hours, though the liar was distrusted. The README's warning that slow peers may never finish is only given for two liars.
3. **Should one timeout bench a fast peer for the rest of the download?** The file is one piece of 8,192 blocks. One peer sends 100 a second, but is silent for the first 31 seconds, and another sends one a second. The fast one never supplied a block, and the download took 8,192 seconds. As two pieces, it takes 111. NOTES.md has this rule, but the README says that such a peer "gets one request at a time".
4. **Should peers that time out start so many pieces, and send so much twice?** The file has 256 pieces, and the figures in brackets are with timeouts 20 times as long.
   - Ten honest peers take 20 to 29 seconds a block, which is within the request timeout. They had 231 pieces partial at once [2], and sent 5,251 blocks for 4,096 [4,097]. That's hard to square with rule 5, or with finishing partial pieces first.
   - Twenty that take 35 to 54 seconds needed 17 hours [2.5].
   - A lone peer that takes 35 seconds sent 8,191 blocks [4,096].
5. **Should new liars be able to win every duplicate?** This is the second open question, and it's real. Over 1,000 liars, none of an honest peer's blocks was stored. With `endgame_blocks: 0`, it finished its piece.
6. **Should the README warn of peers that answer a cancellation with a refusal,** as BitTorrent's fast extension lets them? At a timeout, a lone peer's request is canceled and made again at once. Reporting that refusal ends the new request. Its block is then ignored, and there's no action and no deadline until the peer offers the piece again or unpauses.
7. **Should the README's costs cover these?** With 200 peers and one piece of 4 million blocks, one pause among the final few blocks took 1.4 seconds. With all of 262,144 pieces partial, the record has 46 bits for each piece, where the README says about one.

## 2027-01-07, second review, at 475e905
I looked where the first review didn't: at silent peers beside honest ones that pause, at many downloads trading with each other, and at peers whose offers are runs of pieces. I also ran 5,000 downloads of real bytes, with uneven pieces and blocks, liars, restarts and checks that take up to 200 seconds. All of those finished with the right file, no honest peer was blamed, and nothing was stored in a piece that was being checked or had passed. A record was refused when it was doubled, padded or overwritten with zeros. Nothing panicked.

The code hasn't changed since the first review, so its bugs still stand. Unless I say otherwise, the clock is on, the other options have their defaults, a piece has 16 blocks, and I take all the actions after each batch of reports.

### Bugs
**1. Silent peers can keep an honest one from ever being asked again, if it has timed out once and pauses now and then.**
- **Input:** `Layout.new(256 << 10, 256 << 10)`, which is one piece, with seed 0. At time 0, three peers offer it and never answer. Then Ann offers it. She misses her first request, and would answer any later one within a second. She pauses for one second at 45 seconds, and once a minute after that. I report the time every second.
- **Right answer:** the download finishes, by rules 4 and 10: "however many setbacks it has and whoever else ... goes silent". It takes 125 seconds if she never pauses. NOTES.md does say that a peer that has timed out gives way, and both rules only cover a peer that "gets its turn". But the README only denies a turn to a peer that waits for a held piece, and is unwilling at the handover or keeps reconnecting. Here nothing is held, nobody lies or reconnects, and Ann was willing whenever a request was made.
- **What it did:** after 48 hours, no block was stored. Ann was never asked again, and the silent peers were asked 5,762 times. Seeds 1 to 3 did the same, and it also stalled with the clock off and my own 30-second timers. With 11 silent peers, one pause every five minutes is enough.
- **It needs no special timing.** I gave an honest peer 64 pieces, random pauses of 10 seconds about once a minute, and a silence of 40 seconds about every ten minutes. Beside 20 silent peers, 192 of 500 downloads were unfinished after 24 hours, and 6 of 500 were with three such honest peers. Beside 10, all finished, but 70 took over three hours. With no pauses, the slowest of them all took 70 minutes.

**2. When the rarest pieces are next to each other, nearly every seed picks the same ones.**
- **Input:** 4,096 pieces. One peer offers everything, and a paused one offers all but the last 64, as a peer that downloads in order would. I made 1,000 downloads with random seeds, and looked at each one's first request.
- **Right answer:** about 16 of them for each of the 64 pieces. NOTES.md says that the seed breaks ties, and `Download.new` says why: otherwise "everyone will fetch the same pieces first, and have nothing to trade". When the rare pieces are every 64th, no piece is picked more than 26 times.
- **What it did:** 985 of the 1,000 picked the same piece, and 888 picked the same first eight in the same order. With the last tenth of the file rare, 909 picked the same piece. (These runs had one block to a piece.)
- **What it costs.** Twenty downloads with random seeds lack only those 64 pieces, which are 1,024 blocks. They offer each other what they complete, and each sends 800 blocks a second. The one peer that has everything sends 100. In three runs it had to send 12,117 to 14,127 blocks, and they took 121 to 141 seconds. With every 64th piece rare, it sent 1,939 to 2,195, and they took 19 to 22. Had it left after 2,048 blocks, they would have had 8 to 11 of the 64 pieces between them, against 63 or 64.

**3. When peers have runs of pieces of different lengths, deciding takes minutes, and grows with the square of the file's size.**
- **Input:** one peer offers everything, and peer n of 200 more offers the first n/201 of the file, as peers that download in order do. I also tried the last n/201. All are honest, and requests are answered in the order made, 50 to a simulated millisecond, as in test/large.stet.
- **Right answer:** a few seconds, as when every peer offers everything. The README gives "usually a microsecond or two" a block. It only warns of more after trouble, and there's none here.
- **What it did:** these are the seconds spent after the offers were made. The runs of about five minutes shared the machine with each other.

| Pieces | Blocks in each | The peers have | It took | When all have everything |
|-|-|-|-|-|
| 262,144 (the README's 64 GiB) | 16 | the start | 18 | 1.5 |
| 262,144 | 16 | the end | 74 | 1.5 |
| 524,288 | 16 | the end | 292 | 3.2 |
| 262,144 | 1 | the start | 15 | 0.3 |
| 1,048,576 (16 GiB, with a hash for each block) | 1 | the start | 303 | 1.2 |

### For the owner to decide
1. **Should one piece that can never pass get every peer distrusted?** A wrong hash or a bad sector on my own disk would do it. With one such piece in 1,024, all 20 honest peers were distrusted in turn, in each of four runs. Two of those ended with only 647 and 758 pieces, and no action or deadline. A lone peer with one rotten piece is likewise lost for the rest of the file. That follows rule 3, but the README doesn't warn of it, and there's no way to skip a piece, or to trust a peer again without resuming.
2. **Should silent peers take turns one at a time?** This would remain if bug 1 were mended only for pauses. With its input, no pauses and 20 silent peers, Ann sat idle for ten minutes, since each of them had its 30 seconds first. Meanwhile just one of the 16 missing blocks was being asked for, with no duplicates.
