// Fails if a peer's habits can make a download's decisions much slower than a calm download's.

import swarm { Download, Layout, Peer }
import tasks

const piece_count = 8192
const blocks_each = 16

// This leaves room for a noisy machine. Work that grows with the file comes to hundreds of times.
const slowdown_limit = 30

const seed = Peer(0)
const troublemaker = Peer(1)

// Each block has one byte, so its offset is also its index.
fn new_download() -> Download {
  Download.new(Layout.new(piece_count * blocks_each, blocks_each, 1), 1)
}

// Answers every request, except that the troublemaker only sends each piece's first block.
fn play(edit download: Download) {
  bytes = List.filled(blocks_each, u8(0))
  while download.next_action() is some(action) {
    match action {
      :request(peer, block) if peer == troublemaker and block.offset > 0 =>
        download.refused(peer, block)
      :request(peer, block) => _ = download.received(peer, block)
      :check(piece) => download.checked(piece, bytes, passed: true)
      :cancel(_, _) | :distrust(_) => {}
    }
  }
}

fn time_calm_download() -> Duration {
  start = Clock.monotonic()
  var download = new_download()
  download.offered_all(seed)
  play(edit download)
  Clock.monotonic() - start
}

fn download_with_trouble() {
  var download = new_download()
  for peer in [troublemaker, seed] {
    download.offered_all(peer)
    play(edit download)
  }

  if not download.is_done() { panic("the download didn't finish") }
}

fn main() {
  limits = tasks.Limits { cpu: :total(time_calm_download() * slowdown_limit) }
  tasks.isolated(limits: limits, () => download_with_trouble())
}
