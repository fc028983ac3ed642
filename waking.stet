// Puts peers in line for a request, when there may be one for them.

part of swarm

fn Download.wake(edit self, peer: Peer) {
  if @sources.get(peer) is some(source) { line_up(edit @awake, peer, source) }
}

fn Download.wake_all(edit self) {
  for peer, source in @sources { line_up(edit @awake, peer, source) }
}

fn line_up(edit awake: SortedMap<Stamp, Peer>, peer: Peer, source: Source) {
  if source.has_room() { _ = awake.put(source.waiting_since, peer) }
}
