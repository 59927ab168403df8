import system { FakeLog, FakeStdout }

test "the setup sheet has each bend's fingers, or the reason that it has none" {
  var stdout = FakeStdout.new()
  _ = with Console = edit stdout, Log = FakeLog.new() { main() }
  expect stdout.out.utf8_lossy() == """
    Positions and ram depths are in micrometres.
    Bend 1: two fingers
      left  X 25000 R 15000 Z 445000, pulls back to X 45000 from ram depth 2858 to 3058
      right X 25000 R 15000 Z 805000, pulls back to X 45000 from ram depth 2858 to 3058
    Bend 2: two fingers
      left  X 120000 R 33000 Z 445000, pulls back to X 140000 from ram depth 264 to 464
      right X 120000 R 33000 Z 805000, pulls back to X 140000 from ram depth 264 to 464
    Bend 3: ONE FINGER, so square the part by hand
      left  X 30000 R 15000 Z 625000, pulls back to X 50000 from ram depth 2163 to 2363
      other X 600000 R 150000 Z 1250000, parked
    Bend 4: can't be gauged, because the flange's length with its correction has to be at least 10000 µm to clear this die
    Bend 5: can't be gauged, because the left finger can't finish pulling back by a ram depth of 132 µm

    """
}
