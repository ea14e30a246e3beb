import system { FakeLog, FakeStdout }

test "the demo passes on batches 1 and 4 under a new file trailer" {
  var stdout = FakeStdout.new()
  code = with Console = edit stdout, Log = FakeLog.new() { main() }
  expect code == 0
  expect stdout.out.utf8_lossy() == """
    record 8, in the batch from record 6: the trailer gives total as 190, but it's 910
    record 11, in the batch from record 9: the trailer is missing
    record 15, in the file from record 1: the trailer gives total as 405.55, but it's 1125.55

    The accepted batches, in a file of their own:
    FH,ACME
    BH,1
    P,8801,120.50
    P,7702,79.50
    BT,1,2,200.00,6503
    BH,4
    P,4405,0.10
    P,3306,0.20
    BT,4,2,0.30,7711
    FT,2,200.30

    """
}
