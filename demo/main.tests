import system { FakeLog, FakeStdout }

// The estimates were checked against the same filter on plain numbers.
test "the filter finds the boat, and each mistake is refused" {
  var stdout = FakeStdout.new()
  code = with Console = edit stdout, Log = FakeLog.new() { main() }
  expect code == 0
  expect stdout.out.utf8_lossy().trim_end() == """
    The motion in one step:
    1      2 s
    0 1/s  1

    After 2 s: 10.78 m, 4.31 m/s
    After 4 s: 19.11 m, 4.17 m/s
    After 6 s: 30.16 m, 4.98 m/s
    After 8 s: 39.45 m, 4.83 m/s
    After 10 s: 50.10 m, 5.01 m/s
    After 12 s: 59.75 m, 4.95 m/s
    The area of uncertainty: 0.12 m^2/s

    A misplaced transpose: entry (0, 0) of the product would add m^2 (term 0) to m^2/s^2 (term 1)
    A squared covariance: a power needs one dimension on the diagonal, but (0, 0) is m^2 and (1, 1) is m^2/s^2
    A mislabeled table: these dimensions conflict: (1, 1) is 1, (0, 1) is s, (0, 0) is 1, (1, 0) is s. The others would make the first s^2
    """
}
