import system { FakeLog, FakeStdout }

// The parameter makes this run with many seeds.
test "the demo ends with the right file, and only ever distrusts the liar" (_run: u8) {
  var stdout = FakeStdout.new()
  code = with Console = edit stdout, Log = FakeLog.new() { main() }
  printed = stdout.out.utf8_lossy()
  expect code == 0 and printed.ends_with(" {original}\n")
  expect printed.count("is distrusted") == printed.count("the liar is distrusted")
}

test "the demo gives up on a holder once its last block is too long ago"
    with Console = FakeStdout.new() {
  var client = Client.new(Layout.new(original.size, piece_size: 12, block_size: 4))
  for character in [Character.steady, :liar] {
    client.download.set_queue_size(peer_of(character), 1)
    client.download.offered(peer_of(character), [2])
  }

  // The two spoil the piece together, and then the liar does by itself.
  client.act()
  while client.now < 1000 { client.wait() }
  expect Console.out.ends_with("1000 the steady holds piece 2\n")

  // The holder supplies one block, and leaves for good.
  client.wait()
  client.disconnect(:steady)
  client.download.offered(peer_of(:quitter), [2])
  client.act()
  expect client.now == 1300 and client.arrivals.is_empty()

  client.wait()
  expect Console.out.ends_with("2800 the quitter holds piece 2\n")
  for _ in 0..2 { client.wait() }
  expect client.download.is_complete(2) and client.download.deadline() is none
}
