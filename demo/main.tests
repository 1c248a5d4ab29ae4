import system { FakeLog, FakeStdout }

test "four orders take three rounds, and the bag of a courier who's off shift isn't fetched" {
  var stdout = FakeStdout.new()
  code = with Console = edit stdout, Log = FakeLog.new() { main() }
  expect code == 0
  expect stdout.out.utf8_lossy() == """
    round 1: stores ["north", "south", "west"]
    round 2: couriers [1, 2, 3, 4]
    round 3: bags [101, 103, 104]
    north: ["Cal"]
    south: ["Dee"]
    north: ["Cal"]
    west: needed a record, but found nothing

    """
}
