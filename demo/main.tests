import system { FakeLog, FakeStdout }

test "the demo finds its tie, and settles it for a kind that's added later" {
  var stdout = FakeStdout.new()
  code = with Console = edit stdout, Log = FakeLog.new() { main() }
  expect code == 0
  expect stdout.out.utf8_lossy() == """
    64 pairs of kinds fit in 15 cells
    groups at position 0: (Body, Explosive, Rock, Mine) (Ship, Freighter, Fireship) (Ghost)
    groups at position 1: (Body, Rock) (Ship, Freighter) (Explosive, Mine) (Fireship) (Ghost)
    (Freighter, Rock): bounce
    (Freighter, Ship): dock
    (Freighter, Mine): blow up
    (Freighter, Fireship): a tie between dock and blow up
    (Freighter, Ghost): no method
    methods [1, 2] tie in the cell of (Ship, Fireship)
    adding a method for (Ship, Fireship)
    (Tanker, Fireship): catch fire

    """
}
