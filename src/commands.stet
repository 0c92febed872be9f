// Carries out a command, and words its reply.
import ./board
import ./dish { Name }
import ./finished
import ./kitchen { Kitchen, max_waiting }
import ./oven { cleaning_seconds, Door, shelf_count }
import ./protocol { Command }

pub fn run(edit kitchen: Kitchen, command: Command) -> Text {
  // A refusal or a question changes nothing, and no command makes time pass.
  claim if fails or command is :share | :next | :status | :watch { identical(kitchen, old kitchen) }
  claim kitchen.now() == old kitchen.now()

  claim succeeds == is_valid(command, old kitchen)
  claim if succeeds { moves_as_asked(command, old kitchen, kitchen) }
  claim if succeeds {
    kitchen.oven.door == door_after(command, old kitchen.oven.door)
  }

  claim if succeeds and command is :add(dish, serve_in) {
    kitchen.has_set_serving(old kitchen, [dish.name], serve_in)
  }

  claim if succeeds and command is :serve(names, serve_in) {
    kitchen.has_set_serving(old kitchen, names, serve_in)
  }

  claim if command is :serve(names, _) {
    kitchen.keeps_late(old kitchen, names)
  } else {
    kitchen.keeps_late(old kitchen, [])
  }

  claim if command is :status { succeeds and result == "ok {board.text(kitchen)}" }
  claim if command is :next and succeeds { result == "ok {board.next_tray(kitchen)}" }

  match command {
    :add(dish, serve_in) => kitchen.add(dish, serve_in)
    :cancel(name) => kitchen.cancel(name)
    :serve(names, serve_in) => kitchen.serve(names, serve_in)
    :target(name, target) => kitchen.set_target(name, target)
    :open => kitchen.open()
    :close => kitchen.close()
    :load(name) => {
      shelf = kitchen.load(name)
      return "ok {board.arrival(kitchen.oven, shelf)}"
    }
    :unload(name) => return "ok {board.progress(kitchen.unload(name))}"
    :send(names) => kitchen.send(names)
    :clean => kitchen.clean()
    :share => return "ok {board.sharing(kitchen)}"
    :next => return "ok {board.next_tray(kitchen)}"
    :status => return "ok {board.text(kitchen)}"
    :watch => {}  // This changes only the caller's connection.
  }

  "ok"
}

spec fn is_valid(command: Command, kitchen: Kitchen) -> Bool {
  oven = kitchen.oven
  match command {
    :add(dish, _) =>
      not is_taken(dish.name, kitchen) and kitchen.waiting.size + kitchen.pass.size < max_waiting
    :cancel(name) => kitchen.is_waiting(name) or kitchen.is_on_pass(name)
    :serve(names, _) => every name in names { is_taken(name, kitchen) }
    :target(name, target) => kitchen.can_set_target(name, target)
    :open => oven.door is not :locked(_)
    :load(name) => any dish in kitchen.waiting { dish.name == name and oven.admits(dish) }
    :unload(name) => oven.door is :open and oven.holds(name)
    :send(names) => kitchen.can_send(names)
    :clean => oven.door is :shut and every shelf in oven.shelves { shelf is none }
    :next => not kitchen.waiting.is_empty()
    :close | :share | :status | :watch => true
  }
}

spec fn is_taken(name: Name, kitchen: Kitchen) -> Bool {
  kitchen.is_waiting(name) or kitchen.oven.holds(name) or kitchen.is_on_pass(name)
}

spec fn door_after(command: Command, door: Door) -> Door {
  match command {
    :open => :open
    :close if door is :open => :shut
    :clean => :locked(cleaning_seconds)
    else => door
  }
}

// Only five commands move a tray, and each moves just those that it names.
spec fn moves_as_asked(command: Command, before: Kitchen, after: Kitchen) -> Bool {
  is_pass_as_asked = match command {
    :cancel(name) => after.pass == before.pass_without([name])
    :send(names) => after.pass == before.pass_without(names)
    :unload(name) => every shelf in before.oven.shelves {
      if shelf is some(tray) and tray.dish.name == name {
        finished.has_received(after.pass, before.pass, tray, before.now())
      }
    }
    else => after.pass == before.pass
  }

  is_pass_as_asked and match command {
    :add(dish, _) => after.waiting == before.waiting + [dish] and identical(after.oven, before.oven)
    :cancel(name) =>
      after.waiting == before.rack_without(name) and identical(after.oven, before.oven)
    :load(name) => any at in 0..shelf_count { after.has_loaded(before, name, at) }
    :unload(name) => after.waiting == before.waiting and any shelf in before.oven.shelves {
      shelf is some(tray) and after.oven.has_lost(before.oven, name, tray)
    }
    :target(name, target) => after.has_retargeted(before, name, target)
    :serve(_, _) | :send(_) =>
      after.waiting == before.waiting and identical(after.oven, before.oven)
    else => after.differs_only_by_door(before)
  }
}
