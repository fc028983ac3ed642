import system { FakeLog, FakeStdout }

// The parameter makes this run with many seeds.
test "the demo ends with the right file, and only ever distrusts the liar" (_run: u8) {
  var stdout = FakeStdout.new()
  code = with Console = edit stdout, Log = FakeLog.new() { main() }
  printed = stdout.out.utf8_lossy()
  expect code == 0 and printed.ends_with(" {original}\n")
  expect printed.count("is distrusted") == printed.count("the liar is distrusted")
}

test "the demo gives up on a holder once its last block is too long ago"
    with Console = FakeStdout.new() {
  layout = Layout.new(original.size, piece_size: 12, block_size: 4)
  var client = Client.new(layout, Options { queue_size: 1, endgame_blocks: 0 })
  for character in [Character.steady, :liar] { client.download.offered(peer_of(character), [2]) }
  client.act()

  // The piece fails, and the liar spoils it again before it leaves.
  for _ in 0..6 { client.tick() }
  client.disconnect(:liar)
  for _ in 0..6 { client.tick() }
  expect client.held.get(2)?.peer == peer_of(:steady)

  // The holder supplies one block, and leaves for good.
  for _ in 0..Character.steady.delay { client.tick() }
  client.disconnect(:steady)
  client.download.offered(peer_of(:quitter), [2])
  for _ in 0..patience {
    expect client.sent_at.is_empty()
    client.tick()
  }

  expect client.held.get(2)?.peer == peer_of(:quitter)
  for _ in 0..2 { client.tick() }
  expect client.download.is_complete(2) and client.held.is_empty()
}
