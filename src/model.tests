// Draws any dishes that `add` accepts, and judges a service of them by the replies that a cook
// would see. The model here shares no rule with the code.
import random { Rng }
import ./air
import ./helpers { ask, tell, wait }
import ./kitchen { Kitchen }

pub data Range { low: Int, high: Int }

pub data Recipe {
  heat: Range,
  humidity: Range,
  thickness: Int,
  start: Int,
  target: Int?,
  seconds: Int,
  keeps: Int? = none,
}

fn Recipe.fields(self) -> Text {
  goal = if @target is some(target) { "probe={target} hold={@seconds}" } else { "time={@seconds}" }
  accepts = "heat={@heat.low}-{@heat.high} humidity={@humidity.low}-{@humidity.high}"
  keeps = if @keeps is some(seconds) { " keeps={seconds}" } else { "" }
  "{accepts} thickness={@thickness} start={@start} {goal}{keeps}"
}

// Half of these are at one end or the other.
pub fn draw(edit rng: Rng, low: Int, high: Int) -> Int {
  match rng.below(4) {
    0 => low
    1 => high
    else => low + rng.below(high - low + 1)
  }
}

// Just the point, or a range that includes it.
fn range_around(edit rng: Rng, point: Int, low: Int, high: Int) -> Range {
  if rng.below(3) == 0 { return Range { low: point, high: point } }
  Range { low: draw(edit rng, low, point), high: draw(edit rng, point, high) }
}

// Most of a service's dishes accept its usual climate, or the oven would seldom fill.
pub fn draw_recipe(edit rng: Rng, usual: (Int, Int)) -> Recipe {
  point = if rng.below(4) > 0 { usual } else { draw_climate(edit rng) }
  heat = range_around(edit rng, point.0, 30, 300)
  is_probed = heat.low > 30 and rng.below(2) == 0
  longest = if rng.below(20) == 0 { 24 * 3600 } else { 1200 }
  Recipe {
    heat,
    humidity: range_around(edit rng, point.1, 0, 100),
    thickness: draw(edit rng, 1, 200),
    start: draw(edit rng, -40, 99),
    target: if is_probed { draw(edit rng, 30, min(heat.low - 1, 99)) } else { none },
    seconds: draw(edit rng, 1, longest),
  }
}

// These all share with some and slow some, and take from minutes to a few hours.
pub fn draw_sharer(edit rng: Rng) -> Recipe {
  low = 100 + 10 * rng.below(4)
  Recipe {
    heat: Range { low, high: draw(edit rng, low + 10, 240) },
    humidity: Range { low: 0, high: draw(edit rng, 0, 100) },
    thickness: draw(edit rng, 20, 80),
    start: draw(edit rng, -18, 20),
    target: if rng.below(2) == 0 { draw(edit rng, 50, 75) } else { none },
    seconds: draw(edit rng, 60, 1800),
  }
}

pub fn draw_climate(edit rng: Rng) -> (Int, Int) {
  (draw(edit rng, 30, 300), draw(edit rng, 0, 100))
}

fn have_a_point_in_common(ranges: [Range]) -> Bool {
  ranges.all(a => ranges.all(b => a.low <= b.high))
}

fn fit_in_one_oven(recipes: [Recipe]) -> Bool { recipes.size <= 6 and share_a_climate(recipes) }

pub fn share_a_climate(recipes: [Recipe]) -> Bool {
  have_a_point_in_common(recipes.map(recipe => recipe.heat))
    and have_a_point_in_common(recipes.map(recipe => recipe.humidity))
}

// ## Reading the board

// The line of a tray that isn't on the pass. Only a waiting tray has a time to load.
pub data Row {
  name: Text,
  load_in: Int?,
  done_in: Int,
  serve_in: Int?,
  late: Int?,
  stale: Int?,
  fit_for: Int?,
  is_done: Bool,
}

pub fn number_in(line: Str, key: Str) -> Int? {
  (try line.words().first_where(word => word.starts_with("{key}="))).trim_prefix("{key}=").to_int()
}

fn read_row(line: Str) -> Row {
  Row {
    name: line.words().list()[1],
    load_in: number_in(line, "load_in"),
    done_in: number_in(line, "done_in") else panic("every tray has a finish time"),
    serve_in: number_in(line, "serve_in"),
    late: number_in(line, "late"),
    stale: number_in(line, "stale"),
    fit_for: number_in(line, "fit_for"),
    is_done: line.contains(" state=done "),
  }
}

// ## The model

// A kitchen, beside what a cook would remember of it.
pub data Service {
  kitchen: Kitchen = Kitchen(),
  recipes: Map<Text, Recipe> = Map(),
  inside: Set<Text> = Set(),
  on_pass: Set<Text> = Set(),
  serve_in: Map<Text, Int> = Map(),
  done_at: Map<Text, Int> = Map(),  // The second at which each finished tray was first seen done.
  is_open: Bool = false,
  cleaning_left: Int = 0,
}

pub fn Service.ask(edit self, line: Str) -> Text { ask(edit @kitchen, line) }

// Expects the command to be accepted just if it's valid, and returns whether it was.
fn Service.attempt(edit self, line: Str, is_valid: Bool) -> Bool {
  expect @ask(line).starts_with("ok") == is_valid
  is_valid
}

pub fn Service.forget(edit self, name: Str) {
  @recipes.swap_remove(name)
  @inside.swap_remove(name)
  @on_pass.swap_remove(name)
  @serve_in.swap_remove(name)
  @done_at.swap_remove(name)
}

fn Service.note_unloaded(edit self, name: Str) {
  if @fit_for(name) is none { return @forget(name) }
  @inside.swap_remove(name)
  @on_pass.add(name)
}

fn Service.is_waiting(self, name: Str) -> Bool {
  @recipes.has(name) and not @inside.has(name) and not @on_pass.has(name)
}

fn Service.fit_for(self, name: Str) -> Int? {
  (try @done_at.get(name)) + (try @recipes[name].keeps) - @kitchen.now()
}

fn Service.stale(self, name: Str, ends_in: Int) -> Int? {
  max((try @serve_in.get(name)) - ends_in - (try @recipes[name].keeps), 0)
}

fn Service.pass_lines(self) -> List<Text> {
  ordered = @on_pass.map(name => (@fit_for(name) else panic("it's done"), name)).sorted()
  ordered.map(((fit_for, name)) => {
    serve_in = @serve_in.get(name) else return "pass {name} fit_for={fit_for}"
    late = max(@done_at[name] - @kitchen.now() - serve_in, 0)
    stale = max(serve_in - fit_for, 0)
    "pass {name} serve_in={serve_in} late={late} stale={stale} fit_for={fit_for}"
  })
}

pub fn Service.send_out(edit self, names: [Text]) {
  expected = if not names.all(name => @on_pass.has(name)) {
    "no not-on-pass"
  } else if names.any(name => @fit_for(name) is some(left) and left < 0) {
    "no stale"
  } else {
    "ok"
  }

  expect @ask("send {names.join(" ")}") == expected
  if expected != "ok" { return }
  for name in names { @forget(name) }
}

pub fn Service.add(edit self, name: Str, recipe: Recipe) {
  if @attempt("add {name} {recipe.fields()}", not @recipes.has(name)) { @recipes[name] = recipe }
}

pub fn Service.add_sharer(edit self, edit rng: Rng, name: Str) {
  @add(name, draw_sharer(edit rng))
  if rng.below(3) == 0 { return }
  @serve_in[name] = 1200 + rng.below(7200)
  tell(edit @kitchen, ["serve {@serve_in[name]} {name}"])
}

pub fn Service.open(edit self) { @is_open = @attempt("open", @cleaning_left == 0) }

pub fn Service.close(edit self) {
  tell(edit @kitchen, ["close"])
  @is_open = false
}

pub fn Service.is_too_hot_for(self, name: Str) -> Bool {
  @kitchen.oven.air.heat > @recipes[name].heat.high * air.degree
}

pub fn Service.load(edit self, name: Str) {
  is_valid = @is_open
    and @is_waiting(name)
    and not @is_too_hot_for(name)
    and fit_in_one_oven(@inside.map(other => @recipes[other]) + [@recipes[name]])
  reply = @ask("load {name}")
  expect reply.starts_with("ok") == is_valid
  if not is_valid { return }

  @inside.add(name)
  expect @rows().any(row => row.name == name and row.done_in == number_in(reply, "done_in"))
}

// The oven's line, and those of the other trays that are inside.
fn Service.oven_lines_without(edit self, name: Str) -> Text {
  status = @ask("status")
  lines = status.lines()
  lines[1..2 + @inside.size].filter(line => not line.starts_with("inside {name} ")).join("\n")
}

pub fn Service.set_target(edit self, name: Str, target: Int) {
  expected = if not @recipes.has(name) {
    "no no-such-tray"
  } else if @done_at.has(name) {
    "no already-done"
  } else if @recipes[name].target is none {
    "no not-probed"
  } else if target >= @recipes[name].heat.low {
    "no never-done"
  } else {
    "ok"
  }

  status = @ask("status")
  others = @oven_lines_without(name)
  expect @ask("target {name} {target}") == expected
  expect @oven_lines_without(name) == others
  if expected == "ok" { @recipes[name].target = target } else { expect @ask("status") == status }
}

// Watches a copy of the oven second by second, since a hold may end while the door is open.
fn Service.note_finishes(edit self, seconds: Int) {
  var watched = copy @kitchen.oven
  for second in 1..=seconds {
    if @done_at.size == @inside.size + @on_pass.size { return }
    watched.tick()
    for shelf in watched.shelves {
      if shelf is some(tray) and tray.is_done {
        _ = @done_at.get_or_insert(tray.dish.name, @kitchen.now() + second)
      }
    }
  }
}

pub fn Service.wait(edit self, seconds: Int) {
  before = @rows()
  @note_finishes(seconds)
  wait(edit @kitchen, seconds)
  @cleaning_left = max(@cleaning_left - seconds, 0)
  for name in @serve_in.keys() { @serve_in[name] -= seconds }
  if @is_open { return }

  after = @rows()
  for at in 0..@inside.size {
    expect after[at].done_in == max(before[at].done_in - seconds, 0)
  }
}

// Reads the board, and checks all that it says.
pub fn Service.rows(edit self) -> List<Row> {
  status = @ask("status")
  lines = status.lines()
  expect lines[0] == "ok lines={lines.size - 1}"
  expect lines[1].contains("door=open") == @is_open
  expect (number_in(lines[1], "clean_in") else 0) == @cleaning_left

  pass_at = lines.size - @on_pass.size
  expect lines[pass_at..].join("\n") == @pass_lines().join("\n")

  rows = lines[2..pass_at].map(read_row)
  expect (rows.map(row => row.name) + @on_pass.keys()).sorted() == @recipes.keys().sorted()
  for row in rows {
    expect (row.load_in is none) == @inside.has(row.name)
    expect row.is_done == (row.done_in == 0)
    expect row.serve_in == @serve_in.get(row.name)
    ends_in = if row.is_done { @done_at[row.name] - @kitchen.now() } else { row.done_in }
    expect row.late == row.serve_in.map(serve_in => max(ends_in - serve_in, 0))
    expect row.stale == @stale(row.name, ends_in) and row.fit_for == @fit_for(row.name)

    time = row.load_in else continue
    expect row.stale is none or row.stale == 0
    expect @cleaning_left <= time < row.done_in
    company = rows.filter(other => (other.load_in else 0) <= time < max(other.done_in, 1))
    expect fit_in_one_oven(company.map(other => @recipes[other.name]))
  }

  rows
}

// `share` names the waiting trays whose climate would do, even if no shelf is free.
pub fn Service.check_share(edit self) {
  inside = @inside.map(name => @recipes[name])
  expected =
    @recipes.keys().filter(name => @is_waiting(name) and share_a_climate(inside + [@recipes[name]]))
  reply = @ask("share")
  names = (reply.cut_text(" trays=").1 else panic("it lists the trays")).replace(",", " ")
  expect names.words().list().sorted().join(" ") == expected.sorted().join(" ")
  expect number_in(reply, "free") == 6 - inside.size
}

// Any of these may be refused.
pub fn Service.do_anything(edit self, edit rng: Rng, usual: (Int, Int)) {
  name = "tray-{rng.below(12)}"
  match rng.below(16) {
    0..=1 => @add(name, draw_recipe(edit rng, usual))
    2 => if @attempt("cancel {name}", @is_waiting(name) or @on_pass.has(name)) { @forget(name) }
    3..=4 => {
      seconds = draw(edit rng, 1, 24 * 3600)
      if @attempt("serve {seconds} {name}", @recipes.has(name)) { @serve_in[name] = seconds }
    }
    5 => @open()
    6..=7 => @close()
    8 => @load(name)
    9..=12 => {
      @open()
      @load(name)
    }
    13 => if @attempt("unload {name}", @is_open and @inside.has(name)) { @note_unloaded(name) }
    14 => {
      is_valid = @inside.is_empty() and not @is_open and @cleaning_left == 0
      if @attempt("clean", is_valid) { @cleaning_left = 20 * 60 }
    }
    else => @wait(draw(edit rng, 1, 1500))
  }
}

// Does just what `next` and `status` say, until every tray has come out done.
pub fn Service.finish(edit self) {
  for _ in 0..200 {
    if not @follow_board() { return }
  }

  panic("the service never ended")
}

// Takes one such step, or returns false if there's none left.
pub fn Service.follow_board(edit self) -> Bool {
  @close()
  rows = @rows()
  soonest = rows.map(row => row.load_in else row.done_in).min() else return false
  if soonest > 0 {
    @wait(soonest)
  } else if rows.first_where(row => row.is_done) is some(done) {
    @open()
    expect @ask("unload {done.name}").starts_with("ok state=done ")
    @note_unloaded(done.name)
  } else {
    due = rows[@inside.size].name
    expect @ask("next") == "ok tray={due} load_in=0"
    @open()
    while @is_too_hot_for(due) { @wait(10) }
    @load(due)
    expect @inside.has(due)
  }

  true
}
