import ./helpers { kitchen_after, put_in, send, send_all, shown }

const buns = "add buns heat=170-190 humidity=0-40 thickness=30 start=20 time=10m"

test "a tray waits until it's canceled" {
  var kitchen = kitchen_after([buns])
  expect send(edit kitchen, buns) == "no name-taken"
  expect send(edit kitchen, "status").contains("\nwaiting buns")
  expect send(edit kitchen, "cancel buns") == "ok"
  expect send(edit kitchen, "cancel buns") == "no not-waiting"
}

test "the rack holds 100 trays" {
  var kitchen = Kitchen()
  for i in 0..100 { send_all(edit kitchen, [buns.replace("buns", "buns-{i}")]) }
  expect send(edit kitchen, buns) == "no rack-full"
}

test "a tray goes in and comes out only through an open door" {
  var kitchen = kitchen_after([buns])
  expect send(edit kitchen, "load buns") == "no door-shut"
  expect send(edit kitchen, "open") == "ok"
  expect send(edit kitchen, "unload buns") == "no not-inside"
  expect send(edit kitchen, "load buns") == "ok shelf=1"
  expect send(edit kitchen, "load buns") == "no not-waiting"
  expect send(edit kitchen, buns) == "no name-taken"
  expect send(edit kitchen, "close") == "ok"
  expect send(edit kitchen, "unload buns") == "no door-shut"
  send_all(edit kitchen, ["open", "unload buns", buns])
}

fn timed(heat: Str, humidity: Str) -> Text { "heat={heat} humidity={humidity} thickness=9 time=1h" }

test "a dish has to share a climate with everything inside, if only at one point" {
  var kitchen = Kitchen()
  put_in(edit kitchen, "lamb", timed("150-180", "0-100"))
  put_in(edit kitchen, "leeks", timed("170-220", "30-60"))
  send_all(edit kitchen, [
    "add too-hot {timed("181-200", "30-60")}",
    "add too-cool {timed("150-169", "30-60")}",
    "add too-dry {timed("170-180", "0-29")}",
    "add corner {timed("180-250", "60-90")}",
    "open",
  ])

  expect send(edit kitchen, "share") == "ok heat=170-180 humidity=30-60 free=4 trays=corner"
  expect kitchen.load("too-hot") fails :no_climate(["lamb"])
  expect kitchen.load("too-cool") fails :no_climate(["leeks"])
  expect kitchen.load("too-dry") fails :no_climate(["leeks"])
  expect send(edit kitchen, "load corner") == "ok shelf=3"
  expect shown(kitchen, "oven", "set_heat") == "180"
  expect shown(kitchen, "oven", "set_humidity") == "60"

  send_all(edit kitchen, ["unload corner", "unload lamb"])
  expect shown(kitchen, "oven", "set_heat") == "195"
  expect shown(kitchen, "oven", "set_humidity") == "45"
  expect send(edit kitchen, "load too-hot") == "ok shelf=1"
}

test "a seventh tray has to wait for a shelf" {
  var kitchen = kitchen_after([buns])
  for i in 1..=6 { put_in(edit kitchen, "tray-{i}", timed("180", "0")) }
  send_all(edit kitchen, ["open"])
  expect send(edit kitchen, "load buns") == "no oven-full"
  send_all(edit kitchen, ["unload tray-4"])
  expect send(edit kitchen, "load buns") == "ok shelf=4"
}
