import ./menu { dish_of, Lunch }

test "dishes that can share go in together, and a seventh waits for the first to leave" {
  var schedule = Schedule()
  for length in [500, 300, 400, 600, 700, 800] {
    expect schedule.book(dish_of(:hen), 0, length) == 0
  }

  expect schedule.book(dish_of(:roots), 0, 100) == 300
}

test "dishes that can't share are apart by the time that the air needs" {
  // From 260 °C to 80 °C takes 360 seconds, and the swap takes 30.
  var schedule = Schedule()
  expect schedule.book(dish_of(:pizza), 1000, 240) == 1000
  expect schedule.book(dish_of(:fish), 0, 611) == 1630
  expect schedule.book(dish_of(:fish), 0, 610) == 0
}

test "a slot's company sets its climate, and opens its door" {
  var schedule = Schedule()
  _ = schedule.book(dish_of(:lamb), 0, 1000)
  _ = schedule.book(dish_of(:buns), 200, 300)
  _ = schedule.book(dish_of(:roots), 210, 2000)

  lamb = schedule.slots[0]
  expect lamb.setting_among(schedule.slots, 0) == Climate { heat: 155, humidity: 25 }
  expect lamb.setting_among(schedule.slots, 200) == Climate { heat: 175, humidity: 20 }
  expect lamb.setting_among(schedule.slots, 500) == Climate { heat: 170, humidity: 25 }
  expect schedule.visits_during(lamb) == 2
}

type Length = Int where 1 <= it <= 2000

test "every dish gets a slot that has a climate" (bookings: List<(Lunch, u8, Length)>) {
  var schedule = Schedule()
  for (item, earliest, length) in bookings { _ = schedule.book(dish_of(item), earliest, length) }

  for slot in schedule.slots {
    setting = slot.setting_among(schedule.slots, slot.from)
    inside = schedule.slots.filter(other => other.from <= slot.from < other.to)
    expect inside.size <= 6
    for other in inside {
      accepts = other.dish.accepts
      expect accepts.low.heat <= setting.heat <= accepts.high.heat
      expect accepts.low.humidity <= setting.humidity <= accepts.high.humidity
    }
  }
}
