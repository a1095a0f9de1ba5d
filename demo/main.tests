import system { FakeLog, FakeStdout }

test "the villages keep their route, and the friends stand out from the regulars" {
  var stdout = FakeStdout.new()
  code = with Console = edit stdout, Log = FakeLog.new() { main() }
  expect code == 0
  expect stdout.out.utf8_lossy().trim_end() == """
    The backbone of 15 routes:
      Capital - Harbor: 9000 (adjusted p = 0.00002)
      Glen - Cove: 60 (adjusted p = 0.00434)
      Milltown - Minetown: 1100 (adjusted p = 0.01057)
      Capital - Milltown: 160 (connector)
      Harbor - Cove: 5 (connector)

    What remains at each threshold, without connectors:
      0.00000: 0 routes, 0 places, 0.0% of trips
      0.00002: 1 route, 2 places, 84.1% of trips
      0.00434: 2 routes, 4 places, 84.7% of trips
      0.01057: 3 routes, 6 places, 95.0% of trips
      1.00000: 15 routes, 6 places, 100.0% of trips

    Of 14 pairs who met, these met more than chance explains:
      Ada - Ben: 5 (adjusted p = 0.00580)
      Cy - Dee: 4 (adjusted p = 0.01445)
    """
}
