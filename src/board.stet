// The board is everything that a kitchen display shows.
import ./air { Temperature }
import ./dish { Dish }
import ./finished { Finished }
import ./forecast
import ./kitchen { Kitchen }
import ./oven { cleaning_climate, Oven, Shelf, shelf_count }
import ./refusal { Refusal }
import ./schedule { Slot }
import ./tray { full_pace, Tray }

// A count of lines, and then those lines.
pub fn text(kitchen: Kitchen) -> Text {
  claim if lines_of(kitchen) returns all { result.ends_with(all.join("\n")) }

  lines = lines_of(kitchen)
  "lines={lines.size}\n{lines.join("\n")}"
}

fn lines_of(kitchen: Kitchen) -> List<Text> {
  // Each tray has one line, whose times are those that the forecast and the plan are proved of.
  claim result.size
    == 1
      + kitchen.oven.shelves.count(shelf => shelf is not none)
      + kitchen.waiting.size
      + kitchen.pass.size
  claim if forecast.seconds_left(kitchen.oven) returns times {
    every at in 0..shelf_count {
      if kitchen.oven.shelves[at] is some(tray) {
        result.has(inside_line(kitchen, tray, at, times[at]))
      }
    }
  }

  claim if kitchen.upcoming() returns slots {
    end = result.size - kitchen.pass.size
    result[end - slots.size..end] == slots.map(slot => waiting_line(kitchen, slot))
  }

  claim result[result.size - kitchen.pass.size..] == pass_lines(kitchen)

  left = forecast.seconds_left(kitchen.oven)
  var lines: List<Text> = [oven_line(kitchen.oven)]
  for at, shelf in kitchen.oven.shelves {
    if shelf is some(tray) { lines.push(inside_line(kitchen, tray, at, left[at])) }
  }

  lines
    + kitchen.upcoming_given(left).map(slot => waiting_line(kitchen, slot))
    + pass_lines(kitchen)
}

fn inside_line(kitchen: Kitchen, tray: Tray, at: Shelf, done_in: Int) -> Text {
  times = "done_in={done_in}{serving(kitchen, tray.dish, done_in - tray.done_for)}"
  line = "inside {tray.dish.name} shelf={shelf_number(at)} {progress(tray)} {times}"
  if tray.fit_for() is some(seconds) { "{line} fit_for={seconds}" } else { line }
}

fn waiting_line(kitchen: Kitchen, slot: Slot) -> Text {
  times = "done_in={slot.to}{serving(kitchen, slot.dish, slot.to)}"
  "waiting {slot.dish.name} load_in={slot.from} {times}"
}

// The tray with the least time left comes first.
fn pass_lines(kitchen: Kitchen) -> List<Text> {
  claim result.size == kitchen.pass.size
  claim every each in kitchen.pass { result.has(pass_line(kitchen, each)) }

  sorted = kitchen.pass.sorted_by(each => (each.fit_for(kitchen.now()), each.dish.name[..]))
  sorted.map(each => pass_line(kitchen, each))
}

fn pass_line(kitchen: Kitchen, finished: Finished) -> Text {
  times = serving(kitchen, finished.dish, finished.done_in(kitchen.now()))
  "pass {finished.dish.name}{times} fit_for={finished.fit_for(kitchen.now())}"
}

pub fn next_tray(kitchen: Kitchen) -> Text {
  claim fails == kitchen.waiting.is_empty()
  claim if succeeds and kitchen.upcoming() returns slots {
    any next in slots {
      result == "tray={next.dish.name} load_in={next.from}"
        and every slot in slots { next.from <= slot.from }
    }
  }

  slots = kitchen.upcoming()
  next = slots.first() else fail Refusal.nothing_waiting
  "tray={next.dish.name} load_in={next.from}"
}

// What could join the trays that are inside.
pub fn sharing(kitchen: Kitchen) -> Text {
  common = kitchen.oven.tolerance()
  names = kitchen.waiting.filter(dish => dish.accepts.can_share_with(common)).map(dish => dish.name)
  heat = "{common.low.heat}-{common.high.heat}"
  humidity = "{common.low.humidity}-{common.high.humidity}"
  "heat={heat} humidity={humidity} free={kitchen.oven.free_shelves()} trays={names.join(",")}"
}

// Where a tray has just gone, and when it will be done.
pub fn arrival(oven: Oven, shelf: Shelf) -> Text {
  "shelf={shelf_number(shelf)} done_in={forecast.seconds_left(oven)[shelf]}"
}

// How far a tray has got.
pub fn progress(tray: Tray) -> Text {
  center = "center={degrees(tray.center)}"
  if tray.is_done { return "state=done {center}" }
  match tray.dish.goal {
    :timed(time) => "state=cooking {center} timer={tray.timer / full_pace}/{time}"
    :probed(_, hold) => "state=cooking {center} hold={tray.seconds_held()}/{hold}"
  }
}

// The fields that compare a dish's finish with its serving time, if it has one, each after a space.
// A dish that's done finished in the past.
fn serving(kitchen: Kitchen, dish: Dish, finish: Int) -> Text {
  serve_in = kitchen.serving.serve_in(dish.name) else return ""
  fields = " serve_in={serve_in} late={kitchen.serving.late(dish.name, finish)}"
  if dish.keeps is none { fields } else { "{fields} stale={kitchen.serving.stale(dish, finish)}" }
}

// A cook counts shelves from 1.
fn shelf_number(shelf: Shelf) -> Int { shelf + 1 }

fn oven_line(oven: Oven) -> Text {
  measured = "heat={degrees(oven.air.heat)} humidity={oven.air.steam / air.percent}"
  aim = if oven.door is :locked(_) { cleaning_climate } else { oven.setting }
  setting = "set_heat={aim.heat} set_humidity={aim.humidity}"
  match oven.door {
    :shut => "oven door=shut {measured} {setting}"
    :open => "oven door=open {measured} {setting}"
    :locked(left) => "oven door=locked {measured} {setting} clean_in={left}"
  }
}

// This rounds down to a tenth, so that a center never seems to be at a target that it's short of.
fn degrees(temperature: Temperature) -> Text {
  (F64(temperature.floor_div(air.degree / 10)) / 10.0).to_fixed(1)
}
