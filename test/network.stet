// Carries a download's requests for the scripts, which only have to say how each is answered.

import swarm { Block, Download, Layout, Peer }

pub type Network {
  // These pieces fail their checks.
  pub spoiled: Set<Int>,

  // If so, each request is answered before the next action is taken, so no others are in flight.
  is_prompt: Bool,

  in_flight: Deque<(Peer, Block)> = Deque(),
  piece_bytes: List<u8>,
  pub readonly cancel_count: Size = 0,
  pub readonly hold_count: Size = 0,
}

pub fn Network.new(layout: Layout, spoiled: Set<Int> = Set(), is_prompt: Bool = false) -> Network {
  Network { spoiled, is_prompt, piece_bytes: List.filled(layout.piece_size, 0) }
}

// Takes the download's actions, and returns the oldest request that's still to be answered.
pub fn Network.next_request(edit self, edit download: Download) -> (Peer, Block)? {
  while download.next_action() is some(action) {
    match action {
      :request(peer, block) if @is_prompt => return (peer, block)
      :request(peer, block) => @in_flight.push_back((peer, block))
      :cancel(_, _) => @cancel_count += 1
      :check(piece) => {
        @piece_bytes[0] = u8(Int(@spoiled.has(piece)))
        download.checked(piece, @piece_bytes, passed: @piece_bytes[0] == 0)
      }
      :distrust(peer) => if peer >= 0 { panic("only a liar has a negative number") }
      :hold(_, _) => @hold_count += 1
    }
  }

  @in_flight.pop_front()
}
