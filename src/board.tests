// Services of any dishes that `add` accepts, in which the model checks all that the board says.
import random { Rng }
import ./helpers { tell, wait }
import ./model { draw, draw_climate, draw_recipe, draw_sharer, number_in, Range, Recipe, Service }

fn run_service(seed: Int) {
  var rng = random.new(seed), service = Service {}
  usual = draw_climate(edit rng)
  for i in 0..rng.below(13) { service.add("tray-{i}", draw_recipe(edit rng, usual)) }
  for _ in 0..rng.below(60) {
    service.do_anything(edit rng, usual)
    _ = service.rows()
    service.check_share()
  }

  service.finish()
}

test "with any dishes, the board is true, and a cook who follows it finishes" (seed: u32) {
  set_time_limit(120s)
  run_service(seed)
}

test "the board is true, and the cook finishes, in 200 fixed services of any dishes" {
  set_time_limit(120s)
  run_service(each(0..200))
}

test "an extreme dish that's cooked alone finishes within five minutes and 1% of its estimate" {
  heat = each(31, 100, 300)
  humidity = each(0, 100)
  var service = Service {}
  service.add("odd", Recipe {
    heat: Range { low: heat, high: each(heat, 300) },
    humidity: Range { low: humidity, high: humidity },
    thickness: each(1, 200),
    start: each(-40, 20, 99),
    target: if each(true, false) { min(heat - 1, 99) } else { none },
    seconds: each(1, 24 * 3600),
  })

  estimate = service.rows()[0].done_in
  service.finish()
  expect (service.kitchen.now() - estimate).abs() <= 300 + estimate / 100
}

test "whatever else goes in or out, a dish that's loaded when it's due is on time" (seed: u32) {
  set_time_limit(120s)
  var rng = random.new(seed), service = Service {}
  roast = Recipe {
    heat: Range { low: 110, high: 250 },
    humidity: Range { low: 0, high: 100 },
    thickness: draw(edit rng, 1, 50),
    start: draw(edit rng, -40, 20),
    target: if rng.below(2) == 0 { draw(edit rng, 30, 90) } else { none },
    seconds: draw(edit rng, 1, 1200),
  }

  // Each of the others holds the oven to one climate, and outlasts the roast.
  for i in 0..3 {
    heat = draw(edit rng, 110, 250)
    humidity = draw(edit rng, 0, 100)
    service.add("other-{i}", Recipe {
      ..roast,
      heat: Range { low: heat, high: heat },
      humidity: Range { low: humidity, high: humidity },
      target: none,
      seconds: 4 * 3600,
    })

    tell(edit service.kitchen, ["serve 24h other-{i}"])
  }

  service.open()
  added_at = rng.below(6)
  for step in 0..6 {
    if step == added_at {
      service.add("roast", roast)
      tell(edit service.kitchen, ["serve 200m roast"])
    }

    _ = service.ask("{if rng.below(2) == 0 { "load" } else { "unload" }} other-{rng.below(3)}")
  }

  service.close()
  next = service.ask("next").trim_prefix("ok tray=roast load_in=")
  load_in = next.to_int() else panic("the roast is next")
  wait(edit service.kitchen, load_in)
  service.open()
  done_in = number_in(service.ask("load roast"), "done_in") else panic("the roast is due")
  expect (load_in + done_in - 200 * 60).abs() <= 300
}

test "an open door never brings a timer's end forward" (seed: u32) {
  var rng = random.new(seed), service = Service {}
  usual = draw_climate(edit rng)
  for i in 0..12 {
    service.add("tray-{i}", Recipe { ..draw_recipe(edit rng, usual), target: none })
  }

  for _ in 0..rng.below(30) { service.do_anything(edit rng, usual) }
  before = service.rows()
  service.open()
  seconds = draw(edit rng, 1, 60)
  service.wait(seconds)
  after = service.rows()
  for at in 0..service.inside.size { expect after[at].done_in + seconds >= before[at].done_in }
}

// ## Dishes that don't keep

// Most of these have `keeps` and a serving time. The cook follows the board for about half the
// steps, so that trays reach the pass.
fn run_service_with_keeps(seed: Int) {
  var rng = random.new(seed), service = Service {}
  usual = draw_climate(edit rng)
  are_sharers = rng.below(2) == 0
  for i in 0..rng.below(9) {
    name = "tray-{i}"
    recipe = if are_sharers { draw_sharer(edit rng) } else { draw_recipe(edit rng, usual) }
    keeps = draw(edit rng, 1, if rng.below(4) == 0 { 24 * 3600 } else { 1800 })
    service.add(name, Recipe { ..recipe, keeps: if rng.below(5) > 0 { keeps } else { none } })
    if rng.below(5) == 0 { continue }
    service.serve_in[name] = 1 + rng.below(4 * 3600)
    tell(edit service.kitchen, ["serve {service.serve_in[name]} {name}"])
  }

  for _ in 0..rng.below(60) {
    match rng.below(6) {
      0..=2 => _ = service.follow_board()
      3..=4 => service.do_anything(edit rng, usual)
      else => {
        names = service.on_pass.keys() + ["tray-{rng.below(12)}"]
        service.send_out(List.filled_by(1 + rng.below(3), _ => names[rng.below(names.size)]))
      }
    }

    _ = service.rows()
    service.check_share()
  }

  service.finish()
}

test "with any `keeps`, the board is true, and only a fresh tray is sent" (seed: u32) {
  set_time_limit(120s)
  run_service_with_keeps(seed)
}

test "the board is true, and only a fresh tray is sent, in 100 fixed services with `keeps`" {
  set_time_limit(120s)
  run_service_with_keeps(each(0..100))
}

// ## Changing a target

test "as targets change, the board is true, and a cook who follows it finishes" (seed: u32) {
  set_time_limit(120s)
  var rng = random.new(seed), service = Service {}
  usual = draw_climate(edit rng)
  for i in 0..6 {
    name = "tray-{i}"
    recipe = if rng.below(2) == 0 { draw_sharer(edit rng) } else { draw_recipe(edit rng, usual) }
    service.add(name, Recipe { ..recipe, keeps: draw(edit rng, 1, 3600) })
    service.serve_in[name] = 1 + rng.below(4 * 3600)
    tell(edit service.kitchen, ["serve {service.serve_in[name]} {name}"])
  }

  for _ in 0..rng.below(60) {
    match rng.below(6) {
      0..=1 => _ = service.follow_board()
      2 => service.do_anything(edit rng, usual)
      3 => service.wait(draw(edit rng, 1, 600))
      else => {
        names = service.inside.keys() + ["tray-{rng.below(7)}"]
        service.set_target(names[rng.below(names.size)], draw(edit rng, 30, 99))
      }
    }

    _ = service.rows()
  }

  service.finish()
}
