// A cook who does what the board says, for the tests that run a whole service.
import ./dish { Name }
import ./helpers { ask, number, wait }
import ./kitchen { Kitchen }

pub fn done_trays(kitchen: Kitchen) -> List<Name> {
  kitchen.oven.shelves.filter_map(shelf => if (try shelf).is_done {
    (try shelf).dish.name
  } else {
    none
  })
}

pub fn due_trays(kitchen: Kitchen) -> List<Name> {
  kitchen.upcoming().filter(slot => slot.from == 0).map(slot => slot.dish.name)
}

// The `late` of each waiting tray.
pub fn planned_late(kitchen: Kitchen) -> Map<Name, Int> {
  Map.of(kitchen.upcoming(), slot => (slot.dish.name, kitchen.serving.late_in(slot)))
}

pub fn worst_on_pass(kitchen: Kitchen, key: Str) -> Int {
  values = kitchen.pass.map(each => number(kitchen, "pass {each.dish.name}", key))
  values.max() else panic("it has trays")
}

// The cook looks up every `glance` seconds, and each visit keeps the door open for ten. Returns
// when each tray came out.
pub fn follow_board(edit kitchen: Kitchen, glance: Int = 10) -> Map<Name, Int> {
  var came_out = Map<Name, Int>()
  give_up_at = kitchen.now() + 12 * 3600
  while not (kitchen.waiting.is_empty() and kitchen.oven.is_empty()) {
    expect kitchen.now() < give_up_at
    if done_trays(kitchen).is_empty() and due_trays(kitchen).is_empty() {
      wait(edit kitchen, glance)
      continue
    }

    kitchen.open()
    for name in done_trays(kitchen) {
      _ = kitchen.unload(name)
      came_out[name] = kitchen.now()
    }

    for name in due_trays(kitchen) {
      while ask(edit kitchen, "load {name}") == "no too-hot" { wait(edit kitchen, 1) }
    }

    wait(edit kitchen, 10)
    kitchen.close()
  }

  came_out
}

// Follows the board. Each dish has to come out fresh, and within two minutes of any serving time.
pub fn expect_to_end_well(edit kitchen: Kitchen) {
  times = copy kitchen.serving.times
  came_out = follow_board(edit kitchen)
  for name, time in times { expect came_out[name] <= time + 120 }
  expect kitchen.pass.is_empty() or worst_on_pass(kitchen, "stale") == 0
}
