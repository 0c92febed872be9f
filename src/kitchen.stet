// The oven and the trays that wait for it. Nothing here waits or reads a clock.
import ./dish { Dish, Name }
import ./oven { Oven, Shelf }
import ./refusal { Refusal }
import ./tray { Tray }

pub const max_waiting = 100

pub type Kitchen {
  pub readonly now: Int = 0,  // The oven's seconds since it was switched on.
  pub readonly oven: Oven = Oven(),
  pub readonly waiting: List<Dish> = [],
}
  claim @waiting.size <= max_waiting

pub fn Kitchen.new() -> Kitchen { Kitchen {} }

pub fn Kitchen.advance_to(edit self, time: Int) {
  while @now < time {
    @oven.tick()
    @now += 1
  }
}

fn Kitchen.has(self, name: Name) -> Bool {
  @waiting.any(dish => dish.name == name) or @oven.shelf_of(name) is not none
}

fn Kitchen.place_on_rack(self, name: Name) -> Int {
  @waiting.find_where(dish => dish.name == name) else fail Refusal.not_waiting
}

pub fn Kitchen.add(edit self, dish: Dish) {
  if @has(dish.name) { fail Refusal.name_taken }
  if @waiting.size >= max_waiting { fail Refusal.rack_full }
  @waiting.push(dish)
}

pub fn Kitchen.cancel(edit self, name: Name) { _ = @waiting.remove(@place_on_rack(name)) }

pub fn Kitchen.open(edit self) { @oven.open() }

pub fn Kitchen.close(edit self) { @oven.close() }

pub fn Kitchen.load(edit self, name: Name) -> Shelf {
  place = @place_on_rack(name)
  shelf = @oven.load(@waiting[place])
  _ = @waiting.remove(place)
  shelf
}

pub fn Kitchen.unload(edit self, name: Name) -> Tray { @oven.unload(name) }

pub fn Kitchen.clean(edit self) { @oven.clean() }
