import system { FakeLog, FakeStdout }

test "four orders take three rounds, and the bag of a courier who's off shift isn't fetched" {
  var stdout = FakeStdout.new()
  code = with Console = edit stdout, Log = FakeLog.new() { main() }
  expect code == 0
  expect stdout.out.utf8_lossy() == """
    round 1: stores [text("north"), text("south"), text("west")]
    round 2: couriers [int(1), int(2), int(3), int(4)]
    round 3: bags [int(101), int(103), int(104)]
    north: [text("Cal")]
    south: [text("Dee")]
    north: [text("Cal")]
    west: needed a record, but found nothing

    """
}
