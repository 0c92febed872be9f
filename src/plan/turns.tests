// A tray that's due keeps its turn when the orders change.
import random
import ../cook { due_trays, expect_to_end_well, planned_late }
import ../helpers { ask, kitchen_after, number, put_in, tell, wait }
import ../kitchen { Kitchen }
import ../menu { any_sharer, order, order_as, sharing_orders }

// The hen has to be out before the fish can go in, and there's no time to spare.
fn hen_overdue(more_orders: [Text]) -> Kitchen {
  var kitchen = Kitchen()
  put_in(edit kitchen, order(:gratin))
  tell(edit kitchen, [order(:hen, "serve=50m"), order(:fish, "serve=50m")] + more_orders)
  wait(edit kitchen, number(kitchen, "waiting hen", "load_in") + each(10, 60))
  kitchen
}

test "a hen that's due stays due when a later order is added" {
  var kitchen = hen_overdue([])
  tell(edit kitchen, [order(:roots, each("serve=3h", "serve=80m", ""))])
  expect ask(edit kitchen, "next") == "ok tray=hen load_in=0"
  expect_to_end_well(edit kitchen)
}

test "a hen that's due stays due when a later order is canceled or changed" {
  var kitchen = hen_overdue([order(:roots, "serve=3h"), order(:beef, "serve=6h")])
  tell(edit kitchen, [each("cancel roots", "serve 4h roots", "target beef 60")])
  expect ask(edit kitchen, "next") == "ok tray=hen load_in=0"
  expect_to_end_well(edit kitchen)
}

test "an order for hours later never takes the turn of a tray that's due, in 300 services" {
  set_time_limit(120s)
  var rng = random.new(each(0..300)), kitchen = Kitchen()
  put_in(edit kitchen, order_as("first", any_sharer(edit rng)))
  tell(
    edit kitchen,
    sharing_orders(edit rng) + [order_as("later", any_sharer(edit rng), "serve=24h")],
  )
  wait(edit kitchen, kitchen.upcoming()[0].from + rng.below(120))

  due = due_trays(kitchen)
  for line in [
    order_as("more", any_sharer(edit rng), "serve=16h"),
    "cancel later",
    "serve 16h later",
  ] {
    var changed = copy kitchen
    tell(edit changed, [line])
    expect due.all(name => due_trays(changed).has(name))
  }
}

test "an urgent order may still take the turn of a tray that can wait" {
  var kitchen = kitchen_after([order(:confit)])
  wait(edit kitchen, 140)
  expect ask(edit kitchen, "next") == "ok tray=confit load_in=0"
  tell(edit kitchen, [each(order(:fish, "serve=20m"), order(:pudding, "serve=250m"))])
  expect planned_late(kitchen).values() == [0, 0]
}
