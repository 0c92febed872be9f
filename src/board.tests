// Services of any dishes that `add` accepts, judged by the replies that a cook would see. The
// model here shares no rule with the code.
import random { Rng }
import ./helpers { ask, tell, wait }

type Range { low: Int, high: Int }

type Recipe {
  heat: Range,
  humidity: Range,
  thickness: Int,
  start: Int,
  target: Int?,
  seconds: Int,
  keeps: Int? = none,
}

fn Recipe.fields(self) -> Text {
  goal = if @target is some(target) { "probe={target} hold={@seconds}" } else { "time={@seconds}" }
  accepts = "heat={@heat.low}-{@heat.high} humidity={@humidity.low}-{@humidity.high}"
  keeps = if @keeps is some(seconds) { " keeps={seconds}" } else { "" }
  "{accepts} thickness={@thickness} start={@start} {goal}{keeps}"
}

// Half of these are at one end or the other.
fn draw(edit rng: Rng, low: Int, high: Int) -> Int {
  match rng.below(4) {
    0 => low
    1 => high
    else => low + rng.below(high - low + 1)
  }
}

// Just the point, or a range that includes it.
fn range_around(edit rng: Rng, point: Int, low: Int, high: Int) -> Range {
  if rng.below(3) == 0 { return Range { low: point, high: point } }
  Range { low: draw(edit rng, low, point), high: draw(edit rng, point, high) }
}

// Most of a service's dishes accept its usual climate, or the oven would seldom fill.
fn draw_recipe(edit rng: Rng, usual: (Int, Int)) -> Recipe {
  point = if rng.below(4) > 0 { usual } else { draw_climate(edit rng) }
  heat = range_around(edit rng, point.0, 30, 300)
  is_probed = heat.low > 30 and rng.below(2) == 0
  longest = if rng.below(20) == 0 { 24 * 3600 } else { 1200 }
  Recipe {
    heat,
    humidity: range_around(edit rng, point.1, 0, 100),
    thickness: draw(edit rng, 1, 200),
    start: draw(edit rng, -40, 99),
    target: if is_probed { draw(edit rng, 30, min(heat.low - 1, 99)) } else { none },
    seconds: draw(edit rng, 1, longest),
  }
}

fn draw_climate(edit rng: Rng) -> (Int, Int) { (draw(edit rng, 30, 300), draw(edit rng, 0, 100)) }

fn have_a_point_in_common(ranges: [Range]) -> Bool {
  ranges.all(a => ranges.all(b => a.low <= b.high))
}

fn fit_in_one_oven(recipes: [Recipe]) -> Bool { recipes.size <= 6 and share_a_climate(recipes) }

fn share_a_climate(recipes: [Recipe]) -> Bool {
  have_a_point_in_common(recipes.map(recipe => recipe.heat))
    and have_a_point_in_common(recipes.map(recipe => recipe.humidity))
}

// ## Reading the board

// The line of a tray that isn't on the pass. Only a waiting tray has a time to load.
type Row {
  name: Text,
  load_in: Int?,
  done_in: Int,
  serve_in: Int?,
  late: Int?,
  stale: Int?,
  fit_for: Int?,
  is_done: Bool,
}

fn number_in(line: Str, key: Str) -> Int? {
  (try line.words().first_where(word => word.starts_with("{key}="))).trim_prefix("{key}=").to_int()
}

fn read_row(line: Str) -> Row {
  Row {
    name: line.words().list()[1],
    load_in: number_in(line, "load_in"),
    done_in: number_in(line, "done_in") else panic("every tray has a finish time"),
    serve_in: number_in(line, "serve_in"),
    late: number_in(line, "late"),
    stale: number_in(line, "stale"),
    fit_for: number_in(line, "fit_for"),
    is_done: line.contains(" state=done "),
  }
}

// ## The model

// A kitchen, beside what a cook would remember of it.
type Service {
  kitchen: Kitchen = Kitchen(),
  recipes: Map<Text, Recipe> = Map(),
  inside: Set<Text> = Set(),
  on_pass: Set<Text> = Set(),
  serve_in: Map<Text, Int> = Map(),
  done_at: Map<Text, Int> = Map(),  // The second at which each finished tray was first seen done.
  is_open: Bool = false,
  cleaning_left: Int = 0,
}

fn Service.ask(edit self, line: Str) -> Text { ask(edit @kitchen, line) }

// Expects the command to be accepted just if it's valid, and returns whether it was.
fn Service.attempt(edit self, line: Str, is_valid: Bool) -> Bool {
  expect @ask(line).starts_with("ok") == is_valid
  is_valid
}

fn Service.forget(edit self, name: Str) {
  @recipes.swap_remove(name)
  @inside.swap_remove(name)
  @on_pass.swap_remove(name)
  @serve_in.swap_remove(name)
  @done_at.swap_remove(name)
}

fn Service.note_unloaded(edit self, name: Str) {
  if @fit_for(name) is none { return @forget(name) }
  @inside.swap_remove(name)
  @on_pass.add(name)
}

fn Service.is_waiting(self, name: Str) -> Bool {
  @recipes.has(name) and not @inside.has(name) and not @on_pass.has(name)
}

fn Service.fit_for(self, name: Str) -> Int? {
  (try @done_at.get(name)) + (try @recipes[name].keeps) - @kitchen.now
}

fn Service.stale(self, name: Str, ends_in: Int) -> Int? {
  max((try @serve_in.get(name)) - ends_in - (try @recipes[name].keeps), 0)
}

fn Service.pass_lines(self) -> List<Text> {
  ordered = @on_pass.map(name => (@fit_for(name) else panic("it's done"), name)).sorted()
  ordered.map(((fit_for, name)) => {
    serve_in = @serve_in.get(name) else return "pass {name} fit_for={fit_for}"
    late = max(@done_at[name] - @kitchen.now - serve_in, 0)
    stale = max(serve_in - fit_for, 0)
    "pass {name} serve_in={serve_in} late={late} stale={stale} fit_for={fit_for}"
  })
}

fn Service.send_out(edit self, names: [Text]) {
  expected = if not names.all(name => @on_pass.has(name)) {
    "no not-on-pass"
  } else if names.any(name => @fit_for(name) is some(left) and left < 0) {
    "no stale"
  } else {
    "ok"
  }

  expect @ask("send {names.join(" ")}") == expected
  if expected != "ok" { return }
  for name in names { @forget(name) }
}

fn Service.add(edit self, name: Str, recipe: Recipe) {
  if @attempt("add {name} {recipe.fields()}", not @recipes.has(name)) { @recipes[name] = recipe }
}

fn Service.open(edit self) { @is_open = @attempt("open", @cleaning_left == 0) }

fn Service.close(edit self) {
  tell(edit @kitchen, ["close"])
  @is_open = false
}

fn Service.is_too_hot_for(self, name: Str) -> Bool {
  @kitchen.oven.air.heat > @recipes[name].heat.high * air.degree
}

fn Service.load(edit self, name: Str) {
  is_valid = @is_open
    and @is_waiting(name)
    and not @is_too_hot_for(name)
    and fit_in_one_oven(@inside.map(other => @recipes[other]) + [@recipes[name]])
  reply = @ask("load {name}")
  expect reply.starts_with("ok") == is_valid
  if not is_valid { return }

  @inside.add(name)
  expect @rows().any(row => row.name == name and row.done_in == number_in(reply, "done_in"))
}

// Watches a copy of the oven second by second, since a hold may end while the door is open.
fn Service.note_finishes(edit self, seconds: Int) {
  var watched = copy @kitchen.oven
  for second in 1..=seconds {
    if @done_at.size == @inside.size + @on_pass.size { return }
    watched.tick()
    for shelf in watched.shelves {
      if shelf is some(tray) and tray.is_done {
        _ = @done_at.get_or_insert(tray.dish.name, @kitchen.now + second)
      }
    }
  }
}

fn Service.wait(edit self, seconds: Int) {
  before = @rows()
  @note_finishes(seconds)
  wait(edit @kitchen, seconds)
  @cleaning_left = max(@cleaning_left - seconds, 0)
  for name in @serve_in.keys() { @serve_in[name] -= seconds }
  if @is_open { return }

  after = @rows()
  for at in 0..@inside.size {
    expect after[at].done_in == max(before[at].done_in - seconds, 0)
  }
}

// Reads the board, and checks all that it says.
fn Service.rows(edit self) -> List<Row> {
  status = @ask("status")
  lines = status.lines()
  expect lines[0] == "ok lines={lines.size - 1}"
  expect lines[1].contains("door=open") == @is_open
  expect (number_in(lines[1], "clean_in") else 0) == @cleaning_left

  pass_at = lines.size - @on_pass.size
  expect lines[pass_at..].join("\n") == @pass_lines().join("\n")

  rows = lines[2..pass_at].map(read_row)
  expect (rows.map(row => row.name) + @on_pass.keys()).sorted() == @recipes.keys().sorted()
  for row in rows {
    expect (row.load_in is none) == @inside.has(row.name)
    expect row.is_done == (row.done_in == 0)
    expect row.serve_in == @serve_in.get(row.name)
    ends_in = if row.is_done { @done_at[row.name] - @kitchen.now } else { row.done_in }
    expect row.late == row.serve_in.map(serve_in => max(ends_in - serve_in, 0))
    expect row.stale == @stale(row.name, ends_in) and row.fit_for == @fit_for(row.name)

    time = row.load_in else continue
    expect row.stale is none or row.stale == 0
    expect @cleaning_left <= time < row.done_in
    company = rows.filter(other => (other.load_in else 0) <= time < max(other.done_in, 1))
    expect fit_in_one_oven(company.map(other => @recipes[other.name]))
  }

  rows
}

// `share` names the waiting trays whose climate would do, even if no shelf is free.
fn Service.check_share(edit self) {
  inside = @inside.map(name => @recipes[name])
  expected =
    @recipes.keys().filter(name => @is_waiting(name) and share_a_climate(inside + [@recipes[name]]))
  reply = @ask("share")
  names = (reply.cut_text(" trays=").1 else panic("it lists the trays")).replace(",", " ")
  expect names.words().list().sorted().join(" ") == expected.sorted().join(" ")
  expect number_in(reply, "free") == 6 - inside.size
}

// Any of these may be refused.
fn Service.do_anything(edit self, edit rng: Rng, usual: (Int, Int)) {
  name = "tray-{rng.below(12)}"
  match rng.below(16) {
    0..=1 => @add(name, draw_recipe(edit rng, usual))
    2 => if @attempt("cancel {name}", @is_waiting(name) or @on_pass.has(name)) { @forget(name) }
    3..=4 => {
      seconds = draw(edit rng, 1, 24 * 3600)
      if @attempt("serve {seconds} {name}", @recipes.has(name)) { @serve_in[name] = seconds }
    }
    5 => @open()
    6..=7 => @close()
    8 => @load(name)
    9..=12 => {
      @open()
      @load(name)
    }
    13 => if @attempt("unload {name}", @is_open and @inside.has(name)) { @note_unloaded(name) }
    14 => {
      is_valid = @inside.is_empty() and not @is_open and @cleaning_left == 0
      if @attempt("clean", is_valid) { @cleaning_left = 20 * 60 }
    }
    else => @wait(draw(edit rng, 1, 1500))
  }
}

// Does just what `next` and `status` say, until every tray has come out done.
fn Service.finish(edit self) {
  for _ in 0..200 {
    if not @follow_board() { return }
  }

  panic("the service never ended")
}

// Takes one such step, or returns false if there's none left.
fn Service.follow_board(edit self) -> Bool {
  @close()
  rows = @rows()
  soonest = rows.map(row => row.load_in else row.done_in).min() else return false
  if soonest > 0 {
    @wait(soonest)
  } else if rows.first_where(row => row.is_done) is some(done) {
    @open()
    expect @ask("unload {done.name}").starts_with("ok state=done ")
    @note_unloaded(done.name)
  } else {
    due = rows[@inside.size].name
    expect @ask("next") == "ok tray={due} load_in=0"
    @open()
    while @is_too_hot_for(due) { @wait(10) }
    @load(due)
    expect @inside.has(due)
  }

  true
}

fn run_service(seed: Int) {
  var rng = random.new(seed), service = Service {}
  usual = draw_climate(edit rng)
  for i in 0..rng.below(13) { service.add("tray-{i}", draw_recipe(edit rng, usual)) }
  for _ in 0..rng.below(60) {
    service.do_anything(edit rng, usual)
    _ = service.rows()
    service.check_share()
  }

  service.finish()
}

test "with any dishes, the board is true, and a cook who follows it finishes" (seed: u32) {
  set_time_limit(120s)
  run_service(seed)
}

test "the same holds in 200 services that are the same on every run" {
  set_time_limit(120s)
  run_service(each(0..200))
}

test "an extreme dish that's cooked alone finishes within five minutes and 1% of its estimate" {
  heat = each(31, 100, 300)
  humidity = each(0, 100)
  var service = Service {}
  service.add("odd", Recipe {
    heat: Range { low: heat, high: each(heat, 300) },
    humidity: Range { low: humidity, high: humidity },
    thickness: each(1, 200),
    start: each(-40, 20, 99),
    target: if each(true, false) { min(heat - 1, 99) } else { none },
    seconds: each(1, 24 * 3600),
  })

  estimate = service.rows()[0].done_in
  service.finish()
  expect (service.kitchen.now - estimate).abs() <= 300 + estimate / 100
}

test "whatever else goes in or out, a dish that's loaded when it's due is on time" (seed: u32) {
  set_time_limit(120s)
  var rng = random.new(seed), service = Service {}
  roast = Recipe {
    heat: Range { low: 110, high: 250 },
    humidity: Range { low: 0, high: 100 },
    thickness: draw(edit rng, 1, 50),
    start: draw(edit rng, -40, 20),
    target: if rng.below(2) == 0 { draw(edit rng, 30, 90) } else { none },
    seconds: draw(edit rng, 1, 1200),
  }

  // Each of the others holds the oven to one climate, and outlasts the roast.
  for i in 0..3 {
    heat = draw(edit rng, 110, 250)
    humidity = draw(edit rng, 0, 100)
    service.add("other-{i}", Recipe {
      ..roast,
      heat: Range { low: heat, high: heat },
      humidity: Range { low: humidity, high: humidity },
      target: none,
      seconds: 4 * 3600,
    })

    tell(edit service.kitchen, ["serve 24h other-{i}"])
  }

  service.open()
  added_at = rng.below(6)
  for step in 0..6 {
    if step == added_at {
      service.add("roast", roast)
      tell(edit service.kitchen, ["serve 200m roast"])
    }

    _ = service.ask("{if rng.below(2) == 0 { "load" } else { "unload" }} other-{rng.below(3)}")
  }

  service.close()
  next = service.ask("next").trim_prefix("ok tray=roast load_in=")
  load_in = next.to_int() else panic("the roast is next")
  wait(edit service.kitchen, load_in)
  service.open()
  done_in = number_in(service.ask("load roast"), "done_in") else panic("the roast is due")
  expect (load_in + done_in - 200 * 60).abs() <= 300
}

test "an open door never brings a timer's end forward" (seed: u32) {
  var rng = random.new(seed), service = Service {}
  usual = draw_climate(edit rng)
  for i in 0..12 {
    service.add("tray-{i}", Recipe { ..draw_recipe(edit rng, usual), target: none })
  }

  for _ in 0..rng.below(30) { service.do_anything(edit rng, usual) }
  before = service.rows()
  service.open()
  seconds = draw(edit rng, 1, 60)
  service.wait(seconds)
  after = service.rows()
  for at in 0..service.inside.size { expect after[at].done_in + seconds >= before[at].done_in }
}

// ## Trays that slow each other

// These all share with some and slow some, and take from minutes to a few hours.
fn draw_sharer(edit rng: Rng) -> Recipe {
  low = 100 + 10 * rng.below(4)
  Recipe {
    heat: Range { low, high: draw(edit rng, low + 10, 240) },
    humidity: Range { low: 0, high: draw(edit rng, 0, 100) },
    thickness: draw(edit rng, 20, 80),
    start: draw(edit rng, -18, 20),
    target: if rng.below(2) == 0 { draw(edit rng, 50, 75) } else { none },
    seconds: draw(edit rng, 60, 1800),
  }
}

fn Service.add_sharer(edit self, edit rng: Rng, name: Str) {
  @add(name, draw_sharer(edit rng))
  if rng.below(3) == 0 { return }
  @serve_in[name] = 1200 + rng.below(7200)
  tell(edit @kitchen, ["serve {@serve_in[name]} {name}"])
}

// The board, if a tray of this recipe went in as soon as the air was cool enough for the named one.
fn Service.rows_after_trying(self, name: Str, recipe: Recipe) -> List<Row> {
  var trial = copy self
  trial.add("trial", recipe)
  trial.open()

  // A model's wait reads the board twice, which is too slow to do for each second.
  var cooling = copy trial
  while cooling.is_too_hot_for(name) { wait(edit cooling.kitchen, 1) }
  trial.wait(cooling.kitchen.now - trial.kitchen.now)
  trial.load("trial")
  trial.rows()
}

// Compares loading this tray with one that's as cold and thick, but leaves the setting alone.
fn Service.check_is_harmless(self, name: Str) {
  recipe = @recipes[name]
  easygoing = Recipe {
    ..recipe,
    heat: Range { low: 30, high: 300 },
    humidity: Range { low: 0, high: 100 },
    target: none,
  }

  unchanged = Map.of(@rows_after_trying(name, easygoing), row => (row.name, row.late))
  for row in @rows_after_trying(name, recipe) {
    if @inside.has(row.name) and row.late is some(late) {
      expect unchanged[row.name] is some(anyway) and late <= anyway + 300
    }
  }
}

test "no tray that's due adds over five minutes to a `late` by its setting" (seed: u32) {
  set_time_limit(120s)
  var rng = random.new(seed), service = Service {}
  for i in 0..6 {
    service.add_sharer(edit rng, "tray-{i}")
    if i == 0 or rng.below(4) == 0 {
      service.open()
      service.load("tray-{rng.below(i + 1)}")
      service.close()
    }

    service.wait(draw(edit rng, 0, 600))
    for row in service.rows() {
      if row.load_in == 0 { service.check_is_harmless(row.name) }
    }
  }

  service.finish()
}

test "a tray waits only if it would do harm, and only until the other is out" (seed: u32) {
  set_time_limit(120s)
  var rng = random.new(seed), service = Service {}
  service.add_sharer(edit rng, "first")
  service.open()
  service.load("first")
  service.close()
  service.wait(draw(edit rng, 0, 1200))

  recipe = draw_sharer(edit rng)
  if not share_a_climate([service.recipes["first"], recipe]) { return }
  service.add("second", recipe)
  [first, second] = service.rows() else panic("there are two trays")
  if second.load_in == 0 { return }

  // No two of these dishes are more than 80 degrees apart, which with the swap takes 190 seconds.
  expect second.load_in is some(time) and time <= first.done_in + 190
  slowed = service.rows_after_trying("second", recipe)[0]
  expect first.late is some(before) and slowed.late is some(after) and after > before + 300
}

fn check_unhurried_trays(seed: Int) {
  var rng = random.new(seed), service = Service {}
  for i in 0..=rng.below(4) { service.add_sharer(edit rng, "tray-{i}") }

  service.add("unhurried", draw_sharer(edit rng))
  with_them = Map.of(service.rows(), row => (row.name, row.late))
  unhurried = service.rows().filter(row => row.serve_in is none)
  for row in unhurried {
    tell(edit service.kitchen, ["cancel {row.name}"])
    service.forget(row.name)
  }

  door_cost = 60 * unhurried.size  // The door opens twice for each, which is no reason to wait.
  for row in service.rows() {
    expect with_them[row.name] is some(late)
      and row.late is some(anyway)
      and late <= anyway + 300 + door_cost
  }
}

test "unhurried trays add at most five minutes to a waiting one's `late`" (seed: u32) {
  set_time_limit(120s)
  check_unhurried_trays(seed)
}

test "nor do they add more by changing which of the others goes first" {
  check_unhurried_trays(
    each(
      1579665371,
      2989050781,
      1307738673,
      763,
      1802,
      2712,
      3384,
      4277,
      4769,
      35420,
      35469,
      71305,
      86420,
      89622,
      166335,
      220945,
    )
  )
}

test "a tray that's planned to join one inside isn't put off when its time comes" {
  set_time_limit(120s)
  var rng = random.new(1), joins = 0
  while joins < 100 {
    var service = Service {}
    service.add_sharer(edit rng, "first")
    service.open()
    service.load("first")
    service.close()
    service.wait(draw(edit rng, 0, 1200))
    service.add_sharer(edit rng, "second")
    [first, second] = service.rows() else panic("there are two trays")
    if second.load_in is some(time) and 0 < time < first.done_in {
      service.wait(time)
      expect service.ask("next") == "ok tray=second load_in=0"
      joins += 1
    }
  }
}

// ## Dishes that don't keep

// Most of these have `keeps` and a serving time. The cook follows the board for about half the
// steps, so that trays reach the pass.
fn run_service_with_keeps(seed: Int) {
  var rng = random.new(seed), service = Service {}
  usual = draw_climate(edit rng)
  are_sharers = rng.below(2) == 0
  for i in 0..rng.below(9) {
    name = "tray-{i}"
    recipe = if are_sharers { draw_sharer(edit rng) } else { draw_recipe(edit rng, usual) }
    keeps = draw(edit rng, 1, if rng.below(4) == 0 { 24 * 3600 } else { 1800 })
    service.add(name, Recipe { ..recipe, keeps: if rng.below(5) > 0 { keeps } else { none } })
    if rng.below(5) == 0 { continue }
    service.serve_in[name] = 1 + rng.below(4 * 3600)
    tell(edit service.kitchen, ["serve {service.serve_in[name]} {name}"])
  }

  for _ in 0..rng.below(60) {
    match rng.below(6) {
      0..=2 => _ = service.follow_board()
      3..=4 => service.do_anything(edit rng, usual)
      else => {
        names = service.on_pass.keys() + ["tray-{rng.below(12)}"]
        service.send_out(List.filled_by(1 + rng.below(3), _ => names[rng.below(names.size)]))
      }
    }

    _ = service.rows()
    service.check_share()
  }

  service.finish()
}

test "with any `keeps`, the board is true, and only a fresh tray is sent" (seed: u32) {
  set_time_limit(120s)
  run_service_with_keeps(seed)
}

test "the same holds in 100 services with `keeps` that are the same on every run" {
  set_time_limit(120s)
  run_service_with_keeps(each(0..100))
}

// ## Changing a target

// The oven's line, and those of the other trays that are inside.
fn Service.oven_lines_without(edit self, name: Str) -> Text {
  status = @ask("status")
  lines = status.lines()
  lines[1..2 + @inside.size].filter(line => not line.starts_with("inside {name} ")).join("\n")
}

fn Service.set_target(edit self, name: Str, target: Int) {
  expected = if not @recipes.has(name) {
    "no no-such-tray"
  } else if @done_at.has(name) {
    "no already-done"
  } else if @recipes[name].target is none {
    "no not-probed"
  } else if target >= @recipes[name].heat.low {
    "no never-done"
  } else {
    "ok"
  }

  status = @ask("status")
  others = @oven_lines_without(name)
  expect @ask("target {name} {target}") == expected
  expect @oven_lines_without(name) == others
  if expected == "ok" { @recipes[name].target = target } else { expect @ask("status") == status }
}

test "as targets change, the board is true, and a cook who follows it finishes" (seed: u32) {
  set_time_limit(120s)
  var rng = random.new(seed), service = Service {}
  usual = draw_climate(edit rng)
  for i in 0..6 {
    name = "tray-{i}"
    recipe = if rng.below(2) == 0 { draw_sharer(edit rng) } else { draw_recipe(edit rng, usual) }
    service.add(name, Recipe { ..recipe, keeps: draw(edit rng, 1, 3600) })
    service.serve_in[name] = 1 + rng.below(4 * 3600)
    tell(edit service.kitchen, ["serve {service.serve_in[name]} {name}"])
  }

  for _ in 0..rng.below(60) {
    match rng.below(6) {
      0..=1 => _ = service.follow_board()
      2 => service.do_anything(edit rng, usual)
      3 => service.wait(draw(edit rng, 1, 600))
      else => {
        names = service.inside.keys() + ["tray-{rng.below(7)}"]
        service.set_target(names[rng.below(names.size)], draw(edit rng, 30, 99))
      }
    }

    _ = service.rows()
  }

  service.finish()
}
