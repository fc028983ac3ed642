// Adds peers and their offers, and removes them.

part of swarm

// A peer joins when it's first mentioned, unless it's distrusted.
fn Download.join(edit self, peer: Peer) -> edit Source? {
  if @distrusted.has(peer) { return none }
  now = next_stamp(edit @last_stamp)
  queue = @options.first_queue()
  @sources.get_or_insert_by(peer, () => Source.new(queue, now))
}

fn Options.first_queue(self) -> Queue {
  if @has_clock { :by_speed(@queue_limit) } else { :fixed(@queue_size) }
}

fn Download.add_offer(edit self, peer: Peer, piece: Size) {
  claim @adds_only_offers_by(old self, peer, offer => offer == piece)

  edit source = @sources.get(peer) else return
  if source.offers.add(piece) {
    @rarity.add_offer(peer, piece)
    @refile(piece)
  }
}

fn Download.remove_source(edit self, peer: Peer) {
  claim not @sources.has(peer) and @keeps_blocks_and_adds_no_offers(old self)
  claim @has_same_history(old self) and @has_no_new_request_timers(old self)

  if not @sources.has(peer) { return }

  @end_requests(peer)
  offers = @sources[peer].offers.list()
  @rarity.remove_offers(offers)
  @rarity.drop_floor(peer)
  for piece in offers { @refile(piece) }

  _ = @awake.remove(@sources[peer].waiting_since)
  @sources.swap_remove(peer)
}
