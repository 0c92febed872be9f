const hen = "add hen heat=160-180 humidity=50 thickness=40 probe=74 hold=2m"

test "a dish's fields are read, and it comes from the fridge unless it says otherwise" {
  accepts = Tolerance {
    low: Climate { heat: 160, humidity: 50 },
    high: Climate { heat: 180, humidity: 50 },
  }

  expected = Dish { name: "hen", accepts, thickness: 40, start: 4, goal: :probed(74, 120) }
  expect parse(hen) == :add(expected, none)
  expect parse("add hen  time=2h serve=90s start=-18 thickness=40 humidity=50-50 heat=160-180")
    == :add(Dish { ..expected, start: -18, goal: :timed(7200) }, 90)
  expect parse("{hen} keeps=5m") == :add(Dish { ..expected, keeps: 300 }, none)
}

fn refusal_of(line: Str) -> Refusal? {
  _ = parse(line) catch refusal { return refusal }
  none
}

test "a dish with a mistake is told which" {
  cases: List<(Text, Text, Refusal)> = [
    ("hen", "Hen", :bad("name")),
    ("hen", "h".repeat(33), :bad("name")),
    ("160-180", "180-160", :bad("heat")),
    ("160-180", "160-301", :bad("heat")),
    ("160-180", "160-", :bad("heat")),
    ("heat=160-180", "", :bad("heat")),
    ("=50", "=0-101", :bad("humidity")),
    ("=40", "=0", :bad("thickness")),
    ("=40", "=201", :bad("thickness")),
    ("=40", "=40 start=-41", :bad("start")),
    ("=74", "=100", :bad("probe")),
    ("probe=74", "", :bad("probe")),
    ("hold=2m", "", :bad("hold")),
    ("=2m", "=0", :bad("hold")),
    ("=2m", "=25h", :bad("hold")),
    ("=2m", "=9223372036854775807h", :bad("hold")),
    ("probe=74 hold=2m", "", :bad("time")),
    ("=2m", "=2m serve=soon", :bad("serve")),
    ("=2m", "=2m keeps=0", :bad("keeps")),
    ("=2m", "=2m keeps=25h", :bad("keeps")),
    ("=2m", "=2m keeps=soon", :bad("keeps")),
    ("=2m", "=2m keeps=asap", :bad("keeps")),
    ("=2m", "=2m time=5m", :usage),
    ("=2m", "=2m hold=1", :usage),
    ("=2m", "=2m salt=1", :usage),
    ("=2m", "", :usage),
    ("160-180", "74-180", :never_done),
  ]

  for (good, bad, expected) in cases { expect refusal_of(hen.replace(good, bad)) == expected }
}

expect parse("add ice heat=20-40 humidity=0 thickness=9 time=1") fails :never_done
expect parse("serve 5m") fails :usage
expect parse("cancel") fails :usage
expect parse("send") fails :usage
expect parse("send hen Hen") fails :bad("name")
expect parse(each("target", "target fish", "target fish 60 61", "target Fish")) fails :usage
expect parse(each("target Fish 60", "target Fish rare")) fails :bad("name")
expect parse("target {each("fish 29", "fish 100", "fish 55.5", "hen rare")}") fails :bad("target")
expect parse("STATUS") fails :unknown_command
expect parse([0xff]) fails :unknown_command

test "any line is either a command or refused" (start: Bool, rest: List<u8>) {
  _ = parse(concat([if start { "add hen heat=" } else { "" }, rest])) catch _ { return }
}
