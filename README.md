# Shared restaurant oven

During dinner service, one oven holds many dishes and its door opens constantly. This TCP server plays
a six-shelf steam and convection oven for a kitchen display. It models the air and the center of each
dish, says what can share the oven, and corrects each timer for opened doors and cold trays. It also
says when to load each tray, so that the dish is done for its serving time and still fresh.

A tray waits on the *rack*, cooks in the oven, and may then wait on the *pass* until it's sent to the
table. The *board* shows every tray and its times. The *plan* is the board's advice on when to load.

## A first service

Build the server and start it. With `--speed 10`, ten of the oven's seconds pass in each real one, so
this service takes four minutes. The default speed is 1, and the most is 1000.

    stet build
    tmp/main --listen 127.0.0.1:9000 --speed 10

There's no sign-in, so listen only where you trust every caller. Nothing is saved, and a restart gives
a cold, empty oven.

Connect with any line client, such as `nc 127.0.0.1 9000`, and type what follows each `>`. Order two
dishes for one table, load each when its `load_in` is 0, and unload and send them when they're done.

    > add gratin heat=160-200 humidity=0-40 thickness=35 time=25m keeps=30m
    ok
    > add hen heat=160-190 humidity=20-60 thickness=30 probe=74 hold=2m keeps=30m
    ok
    > serve 40m gratin hen
    ok
    > next
    ok tray=gratin load_in=582
    (582 of the oven's seconds pass)
    > next
    ok tray=gratin load_in=0
    > open
    ok
    > load gratin
    ok shelf=1 done_in=1728
    > close
    ok
    > next
    ok tray=hen load_in=712
    (712 of the oven's seconds pass)
    > next
    ok tray=hen load_in=0
    > open
    ok
    > load hen
    ok shelf=2 done_in=1046
    > close
    ok
    > status
    ok lines=3
    oven door=shut heat=168.2 humidity=20 set_heat=175 set_humidity=30
    inside gratin shelf=1 state=cooking center=49.3 timer=484/1500 done_in=1018 serve_in=1106 late=0 stale=0
    inside hen shelf=2 state=cooking center=4.0 hold=0/120 done_in=1046 serve_in=1106 late=0 stale=0
    (1046 of the oven's seconds pass, which is the later `done_in`)
    > status
    ok lines=3
    oven door=shut heat=175.0 humidity=30 set_heat=175 set_humidity=30
    inside gratin shelf=1 state=done center=98.0 done_in=0 serve_in=60 late=0 stale=0 fit_for=1772
    inside hen shelf=2 state=done center=80.6 done_in=0 serve_in=60 late=0 stale=0 fit_for=1800
    > open
    ok
    > unload gratin
    ok state=done center=98.0
    > unload hen
    ok state=done center=80.6
    > close
    ok
    > send gratin hen
    ok

Those numbers are for a cook who takes no time to type. The clock runs while you do, so your times
will differ: `load_in`, `done_in`, `serve_in`, `late`, `fit_for` and `timer`. So will the readings of
`heat`, `humidity` and `center`. Wait for as long as your own replies say.

## Commands

| Command | What it does |
|-|-|
| `add NAME FIELD…` | Puts a tray on the rack, unless the rack and the pass together hold 100 or more. A name is 1 to 32 of `a-z`, `0-9` and `-` |
| `cancel NAME` | Takes a tray off the rack, or throws one on the pass away |
| `serve TIME NAME…` | Sets these trays' serving time, counted from now. `asap` clears it |
| `target NAME HEAT` | Gives a probed dish that isn't done a new target, on the rack or in the oven. HEAT is as for `probe` |
| `open`, `close` | Moves the door |
| `load NAME` | Moves a tray from the rack to a free shelf, through the open door |
| `unload NAME` | Takes a tray out through the open door, and says whether it was done. A done tray with `keeps` goes to the pass, and any other is forgotten |
| `send NAME…` | Takes these trays off the pass to the table, or none if any isn't there or is past its `keeps` |
| `clean` | Locks the shut, empty oven for a cleaning of 20 minutes |
| `share` | Gives the climates that suit everything inside, and the waiting trays that accept one |
| `next` | Names the next tray to load, and says when |
| `status` | Gives the board: the oven, the trays inside, the waiting trays in order of loading, and the pass |
| `watch` | Also sends the board every second from now on, headed `board lines=N` |

| Field of `add` | Meaning |
|-|-|
| `heat=LOW-HIGH` | The air that it accepts, from 30 to 300 °C. One number means just that |
| `humidity=LOW-HIGH` | The steam that it accepts, from 0 to 100% |
| `thickness=MM` | From 1 to 200 |
| `time=TIME` | For a timed dish: how long it takes from room temperature |
| `probe=HEAT hold=TIME` | For a probed dish: a target from 30 to 99 °C, below its lowest heat, and how long its center has to stay there |
| `start=HEAT` | Optional. The tray's own temperature, from -40 to 99 °C. The default is 4 |
| `keeps=TIME` | Optional. How long it's fit to serve, from the second at which it's done. Without it, a dish can wait any time |
| `serve=TIME` | Optional. Its serving time |

A TIME is `90`, `90s`, `12m` or `2h`, from a second to 24 hours. Replies give times in the oven's
seconds. A reply is `ok …` or `no REASON`, often with `: a hint`, and `lines=N` means that N more
lines follow. [src/refusal.stet](src/refusal.stet) lists the reasons. The server closes the
connection after `no unknown-command`, `no too-long` (a line of over 1,024 bytes) and `no busy`.

For a tray that's inside, `done_in` is exact if the door is shut now and stays shut. For one that's
waiting, it's an estimate. `late` is how far that falls after the serving time. Once a tray is done,
its `late` goes by the second at which it was done.

A tray that goes in may change the setting, and so slow the others. The plan holds it back if that
would add over five minutes to another's `late`, and its own times show the wait. The plan is only
advice: `share` still lists that tray, and `load` takes any tray that the oven admits.

While the door is shut and there's nothing to load or unload, the board's times count down. A tray
that's due stays due if you change an order that's an hour or more clear of it. If you unload an
unfinished tray, the rest are planned again. [NOTES.md](NOTES.md) has the plan's rules in full.

## When a table changes its mind

After `target beef 60`, a waiting beef is as if it had been added with `probe=60`. One that's inside
carries on from where it is, with no need to open the door. Its times and the plan change at once.

| The new target is | The hold |
|-|-|
| Above the center | Starts from nothing, once the center gets there |
| At or below the center, with no hold running | Starts now |
| The same or lower, during a hold | Carries on |
| Higher but not above the center, during a hold | Keeps just its latest seconds that were all at or above the new target |

## Dishes that don't keep

A tray with `keeps` and a serving time shows `stale` after `late`: how far its serving time falls after
its finish plus its `keeps`, or 0. Once it's done, any tray with `keeps` shows `fit_for`, the seconds
that it has left, counting down past zero. The pass comes last on the board, the lowest `fit_for`
first, with ties by name:

    pass rolls serve_in=-700 late=212 stale=0 fit_for=112
    pass roots fit_for=1702

The plan never makes a waiting tray stale. Dishes that can wait go first, and if it finds no way to
have all both fresh and in time, a dish is late instead. It goes by estimates, so here's how dishes
really come out for a cook who looks at the board every ten seconds. A test runs 300 ordinary
services, each of one to three tables that order two to four of eight dishes at random. Those keep
from two minutes to two hours.

| Of 1,783 dishes | How many | The worst |
|-|-|-|
| Stale at their serving time | 2 | 40 seconds |
| In time on the first board | 1,534 | under 3 minutes late |
| Over five minutes late | 210 | 30 minutes late |
| Over five minutes later than the first board said | 1 | 16 minutes later, for being held back |

Many of those tables can't be served in time, as when one orders both a fish and a souffle. Dishes
with wide ranges, which slow or hurry each other a lot, do worse. In 6,000 such services, run once by
hand, three dishes were over five minutes stale, and the worst was 12 minutes.

## Known limits

The examples here use these dishes, with `keeps` and `serve` added as each says:

    add beef heat=110-180 humidity=0-50 thickness=80 probe=54 hold=10m
    add crisps heat=100-110 humidity=0-20 thickness=10 time=20m start=20
    add fish heat=70-90 humidity=80-100 thickness=20 probe=55 hold=30
    add gratin heat=160-200 humidity=0-40 thickness=35 time=25m
    add hen heat=160-190 humidity=20-60 thickness=30 probe=74 hold=2m
    add meringue heat=100-110 humidity=0-20 thickness=30 time=90m start=20
    add roast heat=110-220 humidity=0-40 thickness=80 probe=60 hold=5m
    add rolls heat=190-230 humidity=0-50 thickness=25 time=8m start=20
    add roots heat=160-220 humidity=0-60 thickness=20 time=15m
    add souffle heat=180-190 humidity=0-20 thickness=40 time=12m start=20

### Following the board can make a dish needlessly late

The plan comes from a short search, by estimates, so it can miss a way to have every dish in time.
These are the worst cases known. Most involve a thick roast or beef, which a cool dish slows a lot.

- **The plan can miss a sequence that would work,** and show a dish late from the start. Add the rolls
  and the meringue (`keeps=2h`) and the roast (`keeps=30m`), all with `serve=110m`. The meringue ends
  94 minutes late, though the rolls could go first. Or add the beef (`keeps=45m`), the crisps
  (`keeps=10m`) and the rolls (`keeps=2h`), all with `serve=85m`. The crisps end 20 minutes late,
  though all three can be in time.
- **A tray is held back for another, whatever that costs it.** With the fish inside, add the roast and
  the meringue with `serve=105m`. The roast ends in time, and the meringue 91 minutes late.
- **A tray that showed `late=0` can be held back once another is in,** if that one has no room to
  start early. Add the roast and the gratin (`keeps=30m`) and the beef (`keeps=45m`), all with
  `serve=70m`. The beef ends 31 minutes late, though it could go first.
- **A tray with no serving time can change how a crowded service goes.** Add the fish and the meringue
  (`keeps=2h`) and the roast (`keeps=10m`) with `serve=2h`, the rolls and the hen (`keeps=10m`) with
  `serve=150m`, and more rolls (`keeps=30m`) and the beef (`keeps=2h`) with `serve=200m`. The first
  board shows the meringue late, but it ends in time. If you also add a second roast with no serving
  time, the meringue ends 172 minutes late.
- **A new order can reshuffle the trays that aren't yet due,** because a tray inside is supposed to
  stay as slow as it is now. Add the fish with `serve=170m`, the meringue with `serve=105m`, and the
  souffle and the roast with `serve=170m`. After 94 minutes, add the roots with `keeps=30m serve=5h`.
  The fish then ends 15 minutes late.
- **Eight or more trays that are held back can keep a harmless one off a free shelf.** With five roasts
  inside (`serve=70m`) and eight meringues waiting, the roots are told to wait 95 minutes.

Of the 6,000 services above, 4,738 had every dish in time on the first board. Two of those still
ended with a dish over five minutes late, and the worse by 35 minutes.

### Other limits

- **A done dish that's left inside goes on cooking, and can still be sent.** The beef with `keeps=45m`
  is done at 61 °C. If it's left for 43 minutes more it reaches 85 °C, and `send` still accepts it.
- **A mistyped `target` can finish a dish for good.** The hen is at 51 °C after 11 minutes. Then
  `target hen 47` makes it done two minutes later, at 60 °C, and `target hen 74` gives
  `no already-done`. The board never shows a target, so the slip is easy to miss.
- **A watcher that falls behind first gets the old boards that its connection had buffered.** Only
  then does it skip to the latest, and nothing on a board shows its age.

## What's proved

These are about the model of the oven, and hold for any dishes and any sequence of commands. They
cover the calls that return, and don't rule out a panic. Reading a command is only tested. So are the
numbers as the board and the reply to `load` show them, and the sums behind `late` and `stale`.

Nothing here proves that a cook who follows the plan gets a dish out on time, or fresh.

- **Admission.** A waiting dish goes in exactly when the door is open, a shelf is free, the air isn't
  too hot for it, and one climate suits it and everything inside. The oven is always set to a climate
  that suits them all.
- **No scorching.** No dish inside is ever in air that's hotter than it accepts.
- **The hold.** A probed dish is done exactly when its center, read every second, has stayed at or
  above its target for the whole hold. After `target`, that's the new target, and earlier seconds
  count only if they're part of the hold that was running.
- **Targets.** `target` succeeds exactly when it names a probed dish that isn't done, and the heat is
  below the lowest that the dish accepts. It moves no tray and changes no other dish. The dish keeps
  its center, its serving time and its other fields, and the door, the air and the setting stay as they
  are. It never adds to a hold, and takes nothing from one that was all at or above the new target.
- **Cleaning** begins exactly when the door is shut and zero shelves are occupied. The oven stays
  locked and empty until it ends.
- **Timers.** A timed dish is done when all its time is counted. Nothing is counted while the door is
  open or the tray is below room temperature. A timer needs the air at the setting, or at the middle of
  the dish's range if that's lower. It slows in cooler air, and stops 40 degrees below that or at
  20 °C. Opening the door never makes a timed dish finish sooner. Nor does loading a tray, unless that
  changes the setting.
- **The air.** Each second, an open door takes hot air at least 1% of the way down to room temperature,
  and lets out at least a tenth of the steam. It never leaves the air hotter or steamier than a shut
  door would. A colder tray takes the air at least a sixtieth of the way down to its own temperature.
- **Finish times.** If the door is shut and nobody touches the oven or changes a target, each tray
  inside is done at the very second forecast, and every later forecast names that same second. Every
  such tray gets done, though it goes on heating until it's unloaded.
- **The plan** has each waiting tray once. At its times, no two trays that can't share are in
  together, there are never more than six, and none is loaded during a cleaning. That counts the
  trays already inside, and supposes that each tray is taken out at its `done_in`. A tray that's due
  now has a free shelf and a climate, though the air may still have to cool.
- **Waiting.** If a tray that's due now goes in as soon as the open door has cooled the air enough,
  its change to the setting adds at most five minutes to the `late` of any tray inside. That's five
  minutes for each tray loaded, on top of what the door and the cold tray cost. No limit is proved on
  how late it makes a tray that's still on the rack.
- **Freshness.** The plan never has a waiting tray finish more than its `keeps` before its serving
  time, so its `stale` is 0. That's about the planned finish, and not the real one.
- **Sending.** A tray reaches the pass exactly when it's unloaded done and has `keeps`. `send` succeeds
  exactly when each tray that it names is on the pass, and has waited no longer than its `keeps` since
  the second at which it was done.
- **Lateness.** Once a tray is done, inside or on the pass, neither time nor any command changes its
  `late` or its `stale`, except a `serve` that names it.
- **`status` and `next`** are made from that forecast and that plan. The board has one line for each
  tray, and `next` names a tray with the earliest time.
- **One place.** Each tray is on the rack, on one shelf or on the pass, under a name of its own. Only
  `add`, `cancel`, `load`, `unload` and `send` move one, and each moves just the trays that it names.
  A tray comes out exactly when it's inside and the door is open. A refused command changes nothing in
  the kitchen.
- **Time.** The oven takes one step for each second on the kitchen's clock. Time alone never moves a
  tray, and moves the door only to unlock it after a cleaning. `add` and `serve` count a serving
  time from now, and set it for just the trays that they name. That an unfinished tray keeps its
  serving time through a `load`, `unload`, `cancel` or `send` is only tested.

## What's only tested

Tests check each of these, and no proof covers them.

- **The model.** An open door and a center change at their exact rates, the oven chooses its setting,
  and an empty one preheats. In one ordinary case, the door and a cold tray put a probed dish's finish
  back.
- **Estimates.** In 150 simulated services from a menu of ten, a cook who follows the plan gets every
  dish out within five minutes of the first estimate. An extreme dish that's cooked alone is within
  five minutes and 1%. In services of any dishes that `add` accepts, the cook always finishes, but no
  test limits how late. Where trays change each other's climate a lot, an estimate can be ten minutes
  out, and over an hour for extreme dishes. The plan isn't always the best possible one.
- **A steady board.** In generated services, a tray that has left holds no other back, time alone
  never takes a dish from `late=0` to over five minutes late, and a tray that's due keeps its turn.
- **Revising.** A waiting tray's times are revised when others go in or out, and a dish that would be
  late takes an earlier gap.
- **Holding back.** A tray waits only if it would do harm, it gives way to trays that aren't in yet,
  and dishes that are in time still share. Except for a tray that's due now, these mostly go by
  estimates. So a tray that was planned to share may yet be held back once the other is inside, by as
  long as that one takes.
- **Cooking early.** The dishes that can wait are the ones to go early, and dishes come out as stale
  and as late as the table above says. In 500 services that are built so that all can be fresh and in
  time, the plan finds a way. Its search is short, and shorter with over 35 trays, so it can miss one.
- **Targets.** A refused `target` gives the right reason, and a waiting tray with a new target is
  planned as if it had been added with it.
- **The board.** It shows the right `serve_in`, `late`, `stale` and `fit_for`, and has the pass in
  order. `share` names the right trays.
- **The server.** It parses commands, words its replies, follows the real clock, sends boards to
  watchers, and keeps its rules when callers act at the same time.

## What's checked as it runs

- Every number in a command has to be in range, and a dish has to be able to finish at its lowest heat.
- Indexes, overflow and the few assumptions that are written as a `panic` are checked on every call.
  If one failed in a command, it would end that caller's connection and leave the kitchen as it was.

To run the proofs and the tests, use `stet prove --thorough` and `stet test --thorough --scripts`.
