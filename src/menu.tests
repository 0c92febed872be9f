// The dishes that the tests share, and the `add` commands that order them.
import random
import ./dish { Dish }
import ./protocol

// Some of these can share the oven, and some can't. The roast can share with the meringue, the
// crisps or the confit, but then takes up to twice as long.
pub table Menu | tray: Str                                         | goal: Str {
  beef         | "heat=110-180 humidity=0-50 thickness=80"         | "probe=54 hold=10m"
  buns         | "heat=170-190 humidity=0-40 thickness=30 start=20" | "time=10m"
  confit       | "heat=90-130 humidity=0-40 thickness=30"          | "time=1h"
  crisps       | "heat=100-110 humidity=0-20 thickness=10 start=20" | "time=20m"
  custard      | "heat=85-95 humidity=90-100 thickness=15"         | "probe=80 hold=1m"
  fish         | "heat=70-90 humidity=80-100 thickness=20"         | "probe=55 hold=30"
  gratin       | "heat=160-200 humidity=0-40 thickness=35"         | "time=25m"
  greens       | "heat=85-100 humidity=90-100 thickness=8"         | "time=4m"
  hen          | "heat=160-190 humidity=20-60 thickness=30"        | "probe=74 hold=2m"
  lamb         | "heat=130-180 humidity=0-50 thickness=45"         | "probe=57 hold=1m"
  meringue     | "heat=100-110 humidity=0-20 thickness=30 start=20" | "time=90m"
  pie          | "heat=170-200 humidity=0-30 thickness=35 start=-18" | "time=8m"
  pizza        | "heat=240-280 humidity=0-10 thickness=8"          | "time=4m"
  pudding      | "heat=95-99 humidity=90-100 thickness=60 start=20" | "time=4h"
  roast        | "heat=110-220 humidity=0-40 thickness=80"         | "probe=60 hold=5m"
  rolls        | "heat=190-230 humidity=0-50 thickness=25 start=20" | "time=8m"
  roots        | "heat=160-220 humidity=0-60 thickness=20"         | "time=15m"
  sirloin      | "heat=110-220 humidity=0-20 thickness=80"         | "probe=70 hold=2m"
  souffle      | "heat=180-190 humidity=0-20 thickness=40 start=20" | "time=12m"
  stew         | "heat=150-250 humidity=0-100 thickness=25 start=70" | "time=5m"
  toast        | "heat=150-250 humidity=0-30 thickness=5 start=20" | "time=90"
}

// Services are drawn from these two lists by position, so changing one changes those services.
// The dishes of a lunch are all quick, and those of a dinner are tried with various `keeps`.
pub const lunch: List<Menu> = [
  :hen,
  :lamb,
  :roots,
  :buns,
  :pie,
  :stew,
  :toast,
  :pizza,
  :fish,
  :custard,
]

pub const dinner: List<Menu> = [:hen, :roots, :gratin, :fish, :greens, :beef, :rolls, :souffle]

pub type Lunch = Menu where lunch.has(it)

pub fn order(item: Menu, more: Str = "") -> Text { order_as(item.name, item, more) }

pub fn order_as(name: Str, item: Menu, more: Str = "") -> Text {
  "add {name} {item.tray} {item.goal} {more}"
}

// The same dish, with another time or target.
pub fn order_with_goal(item: Menu, goal: Str, more: Str = "") -> Text {
  "add {item.name} {item.tray} {goal} {more}"
}

pub fn dish_of(item: Menu) -> Dish {
  :add(dish, _) = protocol.parse(order(item)) else panic("that's an add")
  dish
}

// A dinner in three climates, and a souffle for half an hour later.
pub fn three_climates() -> List<Text> {
  [
    order(:beef, "keeps=45m serve=150m"),
    order(:roots, "keeps=30m serve=150m"),
    order(:gratin, "keeps=30m serve=150m"),
    order(:rolls, "keeps=2h serve=150m"),
    order(:greens, "keeps=5m serve=150m"),
    order(:souffle, "keeps=2m serve=3h"),
  ]
}

// Many of these can share, but slow or hurry the roast and the beef, which are drawn twice as
// often.
pub fn any_sharer(edit rng: random.Rng) -> Menu {
  items: List<Menu> = [
    :roast,
    :roast,
    :confit,
    :meringue,
    :crisps,
    :beef,
    :beef,
    :hen,
    :fish,
    :gratin,
    :roots,
    :rolls,
  ]

  items[rng.below(items.size)]
}

// Orders for two to five of them, for one table or several.
pub fn sharing_orders(edit rng: random.Rng) -> List<Text> {
  var lines = List<Text>(), minutes = 80 + rng.below(120)
  for i in 0..2 + rng.below(4) {
    keeps = ["", "", "keeps=10m", "keeps=30m", "keeps=2h"][rng.below(5)]
    lines.push(order_as("tray-{i}", any_sharer(edit rng), "{keeps} serve={minutes}m"))
    if rng.below(2) == 0 { minutes += 10 + rng.below(60) }
  }

  lines
}
