// Two nights of a shop's tests, with a person's triage in between.
import failure_groups { Group, History, Report }

// Each stack starts with the frame that failed.
fn failure(kind: Str, message: Str, frames: Str) -> Report {
  stack = frames.words().map(frame => "{frame}") + ["runner.call", "runner.main"]
  Report { kind, message, stack }
}

fn print_groups(title: Str, groups: [Group]) {
  Console.print(title)
  for group in groups {
    Report { kind, message, .. } = group.representative
    size = group.members.size.with_noun("failure", "failures")
    own_frames = group.shared_frames.filter(frame => not frame.is_framework)
    Console.print("  #{group.id} {group.status.name}, {size}, such as {kind}: {message}")
    Console.print("     in {own_frames.map(frame => frame.name).join(" < ")}")
  }
}

fn main() {
  tax = failure("KeyError", "'NZ'", "cache.get cache.fetch tax.rate test_checkout")
  stock = failure("KeyError", "'A-17'", "cache.get cache.fetch stock.level test_restock")

  var history = History.new()
  monday = history.add_run([
    failure("TypeError", "no name", "menu.label menu.draw test_flat_menu"),
    failure("TypeError", "no name", "menu.label menu.draw menu.draw menu.draw test_deep_menu"),
    failure("TypeError", "no name", "menu.label menu.draw menu.child menu.draw test_submenu"),
    failure("Timeout", "after 30s", "socket.read mail.send test_receipt"),
    tax,
    stock,
  ])

  print_groups("Monday", monday)

  // Someone fixes the menu, and sees that the two cache misses are different bugs.
  history.mark_fixed(monday[0].id)
  history.keep_apart(tax, stock)
  saved = history.to_json()  // A real program would write this to a file.

  history = History.from_json(saved)
  tuesday = history.add_run([
    failure("KeyError", "'B-02'", "cache.get cache.fetch stock.level test_reserve"),
    failure("KeyError", "'FJ'", "cache.get cache.fetch tax.rate test_refund"),
    tax,
    failure("TypeError", "no name", "menu.label menu.draw menu.draw test_deep_menu"),
    failure("ZeroDivision", "0 items", "cart.average test_empty_cart"),
  ])

  print_groups("Tuesday", tuesday)
}
