# Reviews

## 2027-01-07, at cdb6a94
I ran about 9,000 downloads over a simulated network, from peers that take 1 to 200 seconds a block, with up to three liars. I also timed files with many failed pieces or one long one, and ran the README's example and the demo. I tried an empty file, extreme sizes, times and options, and a record with each bit flipped and cut at each length. Every download finished when its honest peers sent a block within the request timeout. Nothing panicked, and no damaged record was accepted.

Unless I say otherwise, the clock is on, the other options have their defaults, a piece has 16 one-byte blocks, and I take all the actions after each batch of reports. Slow peers behave as in the ticket's case 8 (`Plodder` in tests/network.tests).

### Bugs
**1. One piece that two liars have touched stops slow peers from fetching the rest of the file.**
- **Input:** `Layout.new(256, 16, 1)`, with seed 0. At time 0, a liar offers piece 0, supplies the block that it's asked for, and leaves. It offers piece 1 and supplies each block as it's asked. That fails, and it's distrusted. A second liar does the same. Then two honest peers offer everything, and take 41 and 45 seconds a block.
- **Right answer:** at least the other 15 pieces complete. The README says that a slower peer still delivers, and only warns that it may never finish "such a piece", which here is piece 0. With just one liar, all 16 are done in 9,172 seconds.
- **What it did:** after 48 hours, 1 piece of 16 was complete. The peers had sent 5,777 good blocks and 39 were stored, the last at 1,273 seconds. Seeds 1 to 3 did the same, as did peers that take 35 and 40 seconds.
- **It needs no cunning.** With two liars that only answer their requests with junk, and two to six honest peers at 35 to 50 seconds, 9 of 500 downloads of 16 pieces stalled. In the one that I traced, both liars were distrusted and 2 pieces were complete. The peers then sent one block 5,660 times, and it was ignored each time.

**2. When many pieces fail once, deciding takes minutes, and grows with the square of their number.**
- **Input:** 262,144 pieces, as in the README's 64 GiB file. For every hundredth piece, a liar offers it, supplies one bad block and leaves. I save a record and resume from it. Then 200 honest peers offer everything, and each answers one request every 10 simulated milliseconds. So 2,622 pieces fail once, and none is held.
- **Right answer:** about the 10 seconds that the same run takes when those blocks are good, since only 1% more blocks are fetched. The README gives 30 microseconds a block as its worst, with half the pieces failed, and says that many partial or held pieces don't make a download much slower.
- **What it did:** it took 476 seconds, or 113 microseconds a block.
- **It grows.** With 50 peers and a bad block in every piece, 4,096 pieces took 8 seconds, 8,192 took 30, 16,384 took 115 and 32,768 took 449. With good blocks, the last took 2. These runs shared the machine.
- **It needs neither the clock nor a restart.** With the clock off, 8,192 pieces took 13 seconds, against 0.07 with good blocks. With the clock on, no restart and a new liar for each piece, they took 78.

### For the owner to decide
These follow from rules or gaps in README.md or NOTES.md, but could hurt a user.
1. **Should two liars be able to cost slow peers a piece for good?** This is the first open question in NOTES.md, and would remain once bug 1 is mended. With that bug's liars, seed 1 and the four peers of case 8, the download was still one block short after 48 hours. Both liars were distrusted at the start.
2. **Should one liar be able to do so, if peers are slower than the hold timeout?** Two honest peers take 130 and 140 seconds a block, and a liar answers every request with junk in 20. Of two pieces, one was unfinished after 24 hours, though the liar was distrusted. The README's warning that slow peers may never finish is only given for two liars.
3. **Should one timeout bench a fast peer for the rest of the download?** The file is one piece of 8,192 blocks. One peer sends 100 a second, but is silent for the first 31 seconds, and another sends one a second. The fast one never supplied a block, and the download took 8,192 seconds. As two pieces, it takes 111. NOTES.md has this rule, but the README says that such a peer "gets one request at a time".
4. **Should peers that time out start so many pieces, and send so much twice?** The file has 256 pieces, and the figures in brackets are with timeouts 20 times as long.
   - Ten honest peers take 20 to 29 seconds a block, which is within the request timeout. They had 231 pieces partial at once [2], and sent 5,251 blocks for 4,096 [4,097]. That's hard to square with rule 5, or with finishing partial pieces first.
   - Twenty that take 35 to 54 seconds needed 17 hours [2.5].
   - A lone peer that takes 35 seconds sent 8,191 blocks [4,096].
5. **Should new liars be able to win every duplicate?** This is the second open question, and it's real. Over 1,000 liars, none of an honest peer's blocks was stored. With `endgame_blocks: 0`, it finished its piece.
6. **Should the README warn of peers that answer a cancellation with a refusal,** as BitTorrent's fast extension lets them? At a timeout, a lone peer's request is canceled and made again at once. Reporting that refusal ends the new request. Its block is then ignored, and there's no action and no deadline until the peer offers the piece again or unpauses.
7. **Should the README's costs cover these?** With 200 peers and one piece of 4 million blocks, one pause among the final few blocks took 1.4 seconds. With all of 262,144 pieces partial, the record has 46 bits for each piece, where the README says about one.
