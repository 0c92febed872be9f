// The oven and the trays that wait for it. Nothing here waits or reads a clock.
import ./dish { Dish, Name }
import ./refusal { Refusal }

pub const max_waiting = 100

pub type Kitchen { pub readonly waiting: List<Dish> = [] }
  claim @waiting.size <= max_waiting

pub fn Kitchen.new() -> Kitchen { Kitchen {} }

fn Kitchen.has(self, name: Name) -> Bool { @waiting.any(dish => dish.name == name) }

fn Kitchen.place_on_rack(self, name: Name) -> Int {
  @waiting.find_where(dish => dish.name == name) else fail Refusal.not_waiting
}

pub fn Kitchen.add(edit self, dish: Dish) {
  if @has(dish.name) { fail Refusal.name_taken }
  if @waiting.size >= max_waiting { fail Refusal.rack_full }
  @waiting.push(dish)
}

pub fn Kitchen.cancel(edit self, name: Name) { _ = @waiting.remove(@place_on_rack(name)) }
