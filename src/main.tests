// These tests run the real main on a simulated network and clock, so a wait takes no time and a
// race can be repeated.
import tasks
import server/scenarios { checkpoint, move_clock, send_sigterm, wait, write_bytes }
import ./menu { order, order_as, order_with_goal }

with scenarios

fn with_server(scenario: fn()) {
  scenarios.run(main, settings: ["--listen", "127.0.0.1:8090"], scenario)
}

// Sends a line on the named connection, which stays open, and returns the reply.
fn ask(connection: Str, line: Str) -> Text {
  write_bytes(connection, "{line}\n", 1s).bytes().utf8_lossy().trim_end()
}

test "callers share one kitchen" {
  with_server(() => {
    expect ask("chef", order(:buns)) == "ok"
    expect ask("display", "status").contains("\nwaiting buns")
  })
}

test "the oven heats as time passes, and not when the date is changed" {
  with_server(() => {
    for line in [order(:buns), "open", "load buns", "close"] {
      expect ask("chef", line).starts_with("ok")
    }

    move_clock(1h)
    expect ask("chef", "status").contains(" heat=20.")
    wait(6m)
    expect ask("chef", "status").contains(" heat=180.0 ")
  })
}

test "--speed makes the oven's time pass faster" {
  scenarios.run(main, settings: ["--listen", "127.0.0.1:8090", "--speed", "60"], () => {
    for line in [order(:buns), "open", "load buns", "close"] {
      expect ask("chef", line).starts_with("ok")
    }

    wait(6s)
    expect ask("chef", "status").contains(" heat=180.0 ")
  })
}

fn receive(connection: Str) -> Text { write_bytes(connection, "", 2s).bytes().utf8_lossy() }

test "a watcher gets the board every second, and can still send commands" {
  with_server(() => {
    expect ask("display", "watch") == "ok"
    expect receive("display")
      == "board lines=1\noven door=shut heat=20.0 humidity=0 set_heat=20 set_humidity=0\n"

    expect ask("chef", order(:buns)) == "ok"
    expect receive("display").contains("\nwaiting buns load_in=")
    expect ask("display", "open") == "ok"
    expect receive("display").contains("door=open")
    expect receive("chef") == ""
  })
}

test "a watcher that stops reading doesn't hold up the kitchen" {
  with_server(() => {
    for i in 0..50 { expect ask("chef", order_as("buns-{i}", :buns)) == "ok" }

    expect ask("stuck", "watch") == "ok"
    wait(50s)
    expect ask("display", "watch") == "ok"
    expect ask("chef", "open") == "ok"
    expect receive("display").contains("door=open")
  })
}

test "a watcher who opens the door just as a board is posted isn't then shown it shut" {
  pause = each(780..1000) * 1ms
  with_server(() => {
    expect ask("display", "watch") == "ok"
    wait(pause)
    heard = "{ask("display", "open")}\n{receive("display")}"
    expect heard.cut_text("ok\n").1 is some(later) and not later.contains("door=shut")
  })
}

test "when watchers act at once, each board shows just the commands that were answered before it" {
  with_server(() => {
    simulate(only: [], () => {
      _ = tasks.map(["ann", "bob", "cy"], cook => {
        var heard = ask(cook, "watch")
        for i in 0..25 { heard.add("\n{ask(cook, order_as("{cook}-{i}", :buns))}") }

        // Each piece but the first is a board, and then the replies that followed it.
        var answered = 0
        pieces = heard.split_text("board ").list()
        for at, piece in pieces {
          if at > 0 { expect piece.count("waiting {cook}-") == answered - 1 }
          answered += piece.lines().count(line => line == "ok")
        }

        expect answered == 26 and pieces.size > 2
      })
    })
  })
}

test "a refusal keeps the connection, and a line that isn't a command closes it" {
  with_server(() => {
    expect ask("chef", "cancel buns").starts_with("no not-waiting")
    reply = write_bytes("chef", "\r\nhello\n{order(:buns)}\n", 1s)
    expect reply.bytes() == "no unknown-command\n"
    expect reply.is_closed()
    expect not ask("display", "status").contains("buns")
  })
}

test "a line that's too long closes the connection" {
  with_server(() => { expect ask("chef", "x".repeat(2000)) == "no too-long" })
}

test "a line may have 1,024 bytes before its newline, and no more" {
  with_server(() => {
    expect ask("chef", "next".pad_end(1024)) == "no nothing-waiting: there's no tray to load"
    expect ask("chef", "next".pad_end(1025)) == "no too-long"
  })
}

test "when two cooks add the same name at once, only one gets it" {
  with_server(() => {
    replies = simulate(only: [], () => tasks.map_index(2, i => ask("cook-{i}", order(:buns))))
    expect replies.sorted() == ["no name-taken: another tray has that name", "ok"]
  })
}

test "when two cooks load dishes that can't share at once, only one goes in" {
  with_server(() => {
    simulate(only: [], () => {
      for line in [order(:buns), order(:fish), "open"] { expect ask("chef", line) == "ok" }
      replies = tasks.map(["buns", "fish"], name => ask(name, "load {name}")).sorted()
      expect replies[0].starts_with("no no-climate") and replies[1].starts_with("ok shelf=1 ")
    })
  })
}

test "when one cook loads as another starts a cleaning, only one of them succeeds" {
  with_server(() => {
    simulate(only: [], () => {
      expect ask("chef", order(:buns)) == "ok"
      (loading, cleaning) = tasks.all(
        () => ["open", "load buns", "close"].map(line => ask("cook", line)),
        () => ["close", "clean"].map(line => ask("porter", line)),
      )
      expect loading[1].starts_with("ok") != cleaning[1].starts_with("ok")
    })
  })
}

test "when two waiters send the same tray at once, only one takes it and what goes with it" {
  scenarios.run(main, settings: ["--listen", "127.0.0.1:8090", "--speed", "100"], () => {
    names = ["buns", "for-ann", "for-bob"]
    expect ask("chef", "open") == "ok"
    for name in names {
      expect ask("chef", order_as(name, :buns, "keeps=24h")) == "ok"
      expect ask("chef", "load {name}").starts_with("ok")
    }

    expect ask("chef", "close") == "ok"
    wait(12s)
    expect ask("chef", "open") == "ok"
    for name in names {
      expect ask("chef", "unload {name}").starts_with("ok state=done")
    }

    replies = simulate(
      only: [],
      () => tasks.map(["ann", "bob"], waiter => ask(waiter, "send for-{waiter} buns")),
    )
    expect replies.sorted() == ["no not-on-pass: the pass doesn't have buns", "ok"]
    left = if replies[0] == "ok" { "for-bob" } else { "for-ann" }
    status = ask("chef", "status")
    expect status.starts_with("ok lines=2\n") and status.contains("\npass {left} ")
  })
}

test "when one cook loads a tray as another changes its target, it cooks to the new one" {
  with_server(() => {
    simulate(only: [], () => {
      beef = order_with_goal(:beef, "probe=60 hold=2", "start=50")
      for line in [beef, "open"] { expect ask("chef", line) == "ok" }
      replies = tasks.map(["load beef", "target beef 40"], line => ask(line, line))
      expect replies[0].starts_with("ok shelf=1 ") and replies[1] == "ok"
    })

    expect ask("chef", "close") == "ok"
    wait(2s)
    expect ask("chef", "status").contains("\ninside beef shelf=1 state=done ")
  })
}

test "a shutdown doesn't wait for an idle client or a watcher" {
  with_server(() => {
    expect ask("display", "watch") == "ok"
    expect ask("chef", order(:buns)) == "ok"
    since = checkpoint()
    send_sigterm()
    expect since.exit_codes() == [0]
    expect checkpoint().at - since.at < 1000
  })
}
