import system { FakeLog, FakeStdout }

test "the demo tells its story" {
  var stdout = FakeStdout.new()
  with Console = edit stdout, Log = FakeLog.new() { main() }
  expect stdout.out.utf8_lossy() == """
    The switch learns from each sender.
      port 0  Ann to Bob              flooded to 1, 2, 4 (tag 10)
      port 1  Bob to Ann              forwarded to 0
      port 4  Cat to Bob, by trunk    forwarded to 1
      port 1  Bob to Cat              forwarded to 4 (tag 10)
    Gus is a guest, and can't reach the staff.
      port 3  Gus to Ann              flooded to 4 (tag 20)
      port 3  Gus, with a staff tag   dropped: wrong_vlan
    Something on port 2 starts using Ann's address.
      port 0  Ann to Bob              forwarded to 1
      port 2  Impostor to Bob         forwarded to 1
      port 0  Ann to Bob              forwarded to 1
      port 2  Impostor to Bob         bounced: port 2 is suspended
      port 2  Impostor to Bob         dropped: suspended
      port 1  Bob to everyone         flooded to 0, 4 (tag 10)
    After lunch, Bob has been forgotten, and port 2 is back.
      port 0  Ann to Bob              flooded to 1, 2, 4 (tag 10)

    """
}
