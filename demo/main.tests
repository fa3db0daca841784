import system { FakeLog, FakeStdout }

test "Tuesday's groups follow Monday's triage" {
  var stdout = FakeStdout.new()
  code = with Console = edit stdout, Log = FakeLog.new() { main() }
  expect code == 0
  expect stdout.out.utf8_lossy().trim_end() == """
    Monday
      #1 new, 3 failures, such as TypeError: no name
         in menu.label < menu.draw
      #2 new, 2 failures, such as KeyError: 'A-17'
         in cache.get < cache.fetch
      #3 new, 1 failure, such as Timeout: after 30s
         in socket.read < mail.send < test_receipt
    Tuesday
      #4 continuing, 2 failures, such as KeyError: 'NZ'
         in cache.get < cache.fetch < tax.rate
      #1 back, 1 failure, such as TypeError: no name
         in menu.label < menu.draw < test_deep_menu
      #2 continuing, 1 failure, such as KeyError: 'B-02'
         in cache.get < cache.fetch < stock.level < test_reserve
      #5 new, 1 failure, such as ZeroDivision: 0 items
         in cart.average < test_empty_cart
    """
}
