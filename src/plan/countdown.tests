// The board stays steady while nothing is touched.
import random
import ../cook { done_trays, due_trays, planned_late }
import ../helpers { ask, kitchen_after, wait }
import ../kitchen { Kitchen }
import ../menu { any_sharer, order, order_as, sharing_orders }

test "a plan that has a roast and a meringue in time stays that way while nothing is touched" {
  var kitchen = kitchen_after([order(:roast, "serve=3h"), order(:meringue, "serve=210m")])
  while due_trays(kitchen).is_empty() {
    expect planned_late(kitchen).values() == [0, 0]
    wait(edit kitchen, 10)
  }
}

// Lets time pass until there's something to do, with the door shut.
fn expect_steady_board(edit kitchen: Kitchen) {
  var in_time = Set<Name>()
  while not kitchen.waiting.is_empty()
      and done_trays(kitchen).is_empty()
      and due_trays(kitchen).is_empty() {
    for name, late in planned_late(kitchen) {
      expect late <= 300 or not in_time.has(name)
      if late == 0 { in_time.add(name) }
    }

    wait(edit kitchen, 60)
  }
}

// The cook mostly follows the board, but may dawdle, leave the door open or load out of turn.
fn check_steady_service(seed: Int) {
  var rng = random.new(seed)
  var kitchen =
    kitchen_after(sharing_orders(edit rng) + [order_as("standby", any_sharer(edit rng))])
  for _ in 0..8 {
    expect_steady_board(edit kitchen)
    wait(edit kitchen, [0, 0, 0, 300][rng.below(4)])
    kitchen.open()
    for name in done_trays(kitchen) { _ = kitchen.unload(name) }
    for name in due_trays(kitchen) { _ = ask(edit kitchen, "load {name}") }
    if rng.below(8) == 0 { _ = ask(edit kitchen, "load tray-{rng.below(5)}") }
    wait(edit kitchen, [0, 10, 10, 100][rng.below(4)])
    kitchen.close()
  }
}

test "time alone never takes a dish from in time to over five minutes late, in 300 services" {
  set_time_limit(120s)
  check_steady_service(each(0..300))
}
