import system { FakeLog, FakeStdout }

test "the demo finds the variant only while it's approved" {
  var stdout = FakeStdout.new()
  code = with Console = edit stdout, Log = FakeLog.new() { main() }
  expect code == 0
  expect stdout.out.utf8_lossy().trim_end() == """
    Approving 高 = 髙 would make these indistinguishable
      #0 髙橋花子 | #1 高橋花子, #3 高橋花子
    Rehashed 2 of 6 records
    Search for 高橋花子
      #1 高橋花子 (exact)
      #3 高橋花子 (exact)
      #0 髙橋花子 (variant)
    Withdrawing 高 = 髙 would set these apart
      #0 髙橋花子 | #1 高橋花子, #3 高橋花子
    Rehashed 2 of 6 records
    Search for 高橋花子
      #1 高橋花子 (exact)
      #3 高橋花子 (exact)
    """
}
