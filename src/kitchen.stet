// The oven and the trays that wait for it. Nothing here waits or reads a clock.
import ./dish { Dish, Name, Seconds }
import ./oven { Oven, Shelf }
import ./plan { Order }
import ./refusal { Refusal }
import ./tray { Tray }

pub const max_waiting = 100

pub type Kitchen {
  pub readonly now: Int = 0,  // The oven's seconds since it was switched on.
  pub readonly oven: Oven = Oven(),
  pub readonly waiting: List<Dish> = [],
  serving_times: Map<Name, Int> = Map(),  // For trays both waiting and inside.
}
  claim @waiting.size <= max_waiting

pub fn Kitchen.new() -> Kitchen { Kitchen {} }

pub fn Kitchen.advance_to(edit self, time: Int) {
  while @now < time {
    @oven.tick()
    @now += 1
  }
}

fn Kitchen.has(self, name: Name) -> Bool {
  @waiting.any(dish => dish.name == name) or @oven.shelf_of(name) is not none
}

fn Kitchen.place_on_rack(self, name: Name) -> Int {
  @waiting.find_where(dish => dish.name == name) else fail Refusal.not_waiting
}

pub fn Kitchen.add(edit self, dish: Dish, serve_in: Seconds?) {
  if @has(dish.name) { fail Refusal.name_taken }
  if @waiting.size >= max_waiting { fail Refusal.rack_full }
  @waiting.push(dish)
  @serve([dish.name], serve_in)
}

pub fn Kitchen.cancel(edit self, name: Name) {
  _ = @waiting.remove(@place_on_rack(name))
  @serving_times.swap_remove(name)
}

// Sets or clears these trays' serving time.
pub fn Kitchen.serve(edit self, names: [Name], serve_in: Seconds?) {
  if not names.all(name => @has(name)) { fail Refusal.no_such_tray }
  for name in names {
    if serve_in is some(seconds) {
      @serving_times[name] = @now + seconds
    } else {
      @serving_times.swap_remove(name)
    }
  }
}

// This is negative once the serving time has passed.
pub fn Kitchen.serve_in(self, name: Name) -> Int? { (try @serving_times.get(name)) - @now }

pub fn Kitchen.orders(self) -> List<Order> {
  @waiting.map(dish => Order { dish, serve_in: @serve_in(dish.name) })
}

pub fn Kitchen.open(edit self) { @oven.open() }

pub fn Kitchen.close(edit self) { @oven.close() }

pub fn Kitchen.load(edit self, name: Name) -> Shelf {
  place = @place_on_rack(name)
  shelf = @oven.load(@waiting[place])
  _ = @waiting.remove(place)
  shelf
}

pub fn Kitchen.unload(edit self, name: Name) -> Tray {
  tray = @oven.unload(name)
  @serving_times.swap_remove(name)
  tray
}

pub fn Kitchen.clean(edit self) { @oven.clean() }
