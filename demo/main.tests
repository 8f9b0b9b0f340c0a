import system { FakeLog, FakeStdout }

// The chances, the time and the cost were confirmed by a Runge-Kutta solution of the same model.
test "the demo reports on the shift" {
  var stdout = FakeStdout.new()
  code = with Console = edit stdout, Log = FakeLog.new() { main() }
  expect code == 0

  expected = """
    Trouble is more than 25 jobs, or both servers down.
    hour  in trouble  has had it
       1      0.090%      0.162%
       2      0.400%      0.826%
       4      0.918%      2.787%
       8      1.206%      6.743%
    Expected time in trouble: 3.64 minutes
    Expected cost, at $1.50 an hour for each job: $47.64
    """

  expect stdout.out.utf8_lossy().starts_with(expected)
}
