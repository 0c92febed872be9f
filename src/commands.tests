import ./helpers { kitchen_after, send, send_all }

const buns = "add buns heat=170-190 humidity=0-40 thickness=30 start=20 time=10m"

test "a tray waits until it's canceled" {
  var kitchen = kitchen_after([buns])
  expect send(edit kitchen, buns) == "no name-taken"
  expect send(edit kitchen, "status").contains("\nwaiting buns")
  expect send(edit kitchen, "cancel buns") == "ok"
  expect send(edit kitchen, "cancel buns") == "no not-waiting"
}

test "the rack holds 100 trays" {
  var kitchen = Kitchen()
  for i in 0..100 { send_all(edit kitchen, [buns.replace("buns", "buns-{i}")]) }
  expect send(edit kitchen, buns) == "no rack-full"
}
