# Reviews

## 2027-01-08, at b4bd086

Three bugs, all in the plan's advice. In each, a cook who does just what the board says has a dish
19 to 61 minutes late, where all could have been in time.

**Tried.** On the built server: odd and malformed lines, each refusal of `target` but `already-done`,
24 callers loading at once, a watcher with half a line sent, a flood of `status`, and a cleaning.
Through the same commands with a clock moved by hand: 19,000 random runs, with extreme dishes and
full racks (no panic, and no command over 0.3 s); 29,000 holds with changes of target and an open
door, against a separate model (no difference); and 18,000 services by a cook who follows the board,
plus thousands with a `target` in the middle. I found nothing wrong with admission, the hold,
cleaning or `target`.

### Bugs

Each was seen on the built server, at `--speed` 100, 200 and 500. Start with a new oven, load each
tray when its `load_in` is 0, and unload it when it's done. The dishes are:

    add roast heat=110-220 humidity=0-40 thickness=80 probe=60 hold=5m
    add meringue heat=100-110 humidity=0-20 thickness=30 time=90m start=20
    add fish heat=70-90 humidity=80-100 thickness=20 probe=55 hold=30
    add beef heat=110-180 humidity=0-50 thickness=80 probe=54 hold=10m
    add confit heat=90-130 humidity=0-40 thickness=30 time=1h

**1. A plan that has two dishes in time turns by itself into one that has a dish an hour late.**
- Input: add the roast with `serve=3h` and the meringue with `serve=210m`, and wait.
- Right: both are in time. The first board says so (roast `load_in=5372`, meringue `load_in=7110`, both
  `late=0`). NOTES.md says that if there's room, the slowed dish starts early so that they can still
  share. There is room: with the roast put in five minutes before that first time, both end `late=0`.
- Seen: at about second 4890, with the oven still empty and no command but `status`, the roast is put
  off by 28 minutes and the meringue jumps to `late=3840`. It ends `late=3658`. With `serve=205m` or
  `serve=215m` for the meringue, both are in time.

**2. Giving a roast `keeps` lets a tray with no serving time make it 24 minutes late, while the board
says `late=0`.**
- Input: add the roast with `keeps=30m serve=100m`, and the meringue.
- Right: the meringue waits, since by NOTES.md a tray with no serving time gives way to one that has
  one. Without the `keeps` it does wait, and the roast ends `late=0`. So does the roast alone.
- Seen: the meringue is due at second 160, and the roast at 367. Once the meringue is in, the roast is
  put off to second 2200, where it shows `load_in=0 done_in=3799 late=0`. `load roast` then replies
  `done_in=7034`, and it ends `late=1450`. `keeps=24h` gives the same.

**3. A tray with no serving time is sent into a gap that's too short, and the dish that has to follow
it is 19 minutes late.**
- Input: add the fish with `serve=85m`, and then the roast, the beef and the confit.
- Right: the roast and the beef go in after the fish, as the first board has it, and the fish is in
  time. By NOTES.md, such trays wait if they'd make a waiting dish over five minutes later.
- Seen: as soon as the confit is in, the roast shows `load_in=0 done_in=3747`, and the fish still
  `late=0`. `load roast` replies `done_in=5542`, and the fish jumps to `late=1632`. It ends
  `late=1170`, or `late=995` with no beef ordered.

### For the owner to decide

README.md or NOTES.md allows each of these, but each could hurt. I saw them with the clock moved by
hand.

1. **May a tray that was planned to share be held back once the other is inside?** README.md says that
   it may, and it happens with ordinary dishes. Add the roast with `keeps=30m`, a gratin
   (`heat=160-200 humidity=0-40 thickness=35 time=25m keeps=30m`) and the beef with `keeps=45m`, all
   with `serve=3h`. All show `late=0` until the roast goes in. The beef then shows an hour late, and ends
   31 minutes late. With no `keeps`, or with the roast in five minutes sooner, all are within 20
   seconds, so this also goes against the early start that NOTES.md promises. It can spoil both dishes:
   a roast (`keeps=30m`) and a meringue (`keeps=2h`) for `serve=105m` are planned within three minutes
   of it, and end 10 minutes stale and 52 minutes late.
2. **Are the five minutes for each tray that goes in, or for all of them?** Today it's each. Put in a ham
   (`heat=120-160 humidity=0-100 thickness=100 probe=63 hold=3m serve=100m`). Ten minutes later, add the
   beef and a braise (`heat=120-150 humidity=0-60 thickness=40 time=90m`). Both are due now, and
   loading them takes the ham from `late=0` to `late=580`.
3. **Should a dish that's left inside still count as fit to send?** It goes on cooking. The beef with
   `keeps=45m` is at 61.0 °C when it's done. Left for 43 minutes more it's at 85.6 °C, and after
   `unload`, `send` gives `ok`.
4. **Should a mistyped `target` be able to finish a dish for good?** README.md's hen, with `probe=74`,
   is at 51.2 °C after 11 minutes. `target hen 47` makes it done two minutes later, at about 60 °C, and
   `target hen 74` then gives `no already-done`. The board never shows a target, so the slip is easy to
   miss.

## 2027-01-08, second review, at c6526b0

Four more bugs, all in the plan's advice. In the worst, a dish waits four hours beside an empty oven.
The code is the same as above, so those three bugs still stand.

**Tried.** Mostly what happens when a service doesn't go as first planned. With a clock moved by hand:
54,000 small services, with a new order, a `cancel` or a later `serve` tried in the middle, or just
after a tray fell due; 120,000 boards after an early `unload`; and 8,000 banquets of up to 27 trays,
where every dish got cooked and none was over ten minutes stale. On full racks of trays that hold each
other back, the slowest command took about a second. On the built server: lines cut short by a closed
or silent connection (none ran), the limit on a line, HTTP, commands after an unknown one, 500
watchers that all drop at once, a watcher that stops reading, and a port that's in use. I found no bug
in those.

### Bugs

Each was seen on the built server, at `--speed` 100 and 300. Start with a new oven and follow the
board, as above. To "put in" is to `add`, `open`, `load` and `close`. The roast, meringue and fish are
as above, and the others are:

    add pudding heat=95-99 humidity=90-100 thickness=60 time=4h start=20
    add crisps heat=100-110 humidity=0-20 thickness=10 time=20m start=20
    add rolls heat=190-230 humidity=0-50 thickness=25 time=8m start=20
    add roots heat=160-220 humidity=0-60 thickness=20 time=15m
    add gratin heat=160-200 humidity=0-40 thickness=35 time=25m
    add hen heat=160-190 humidity=20-60 thickness=30 probe=74 hold=2m
    add souffle heat=180-190 humidity=0-20 thickness=40 time=12m start=20

**4. A dish goes on waiting for a tray that has been taken out, and ends three and a half hours late.**
- Input: put in the pudding. Add the rolls with `serve=40m`, the roast with `keeps=10m serve=7h`, and
  the crisps with `keeps=10m serve=380m`. At second 300, `open`, `unload pudding` and `close`.
- Right: the rolls are in time. They're first in line, the oven is empty, and nothing else is due for
  over five hours. NOTES.md says that the times slip with the oven. With no crisps ordered, the rolls
  show `load_in=1559` after the `unload`, and end `late=0`.
- Seen: `next` gives `ok tray=rolls load_in=14469`, as if the pudding were still inside. The oven stands
  empty for four hours, and the rolls end `late=12903`.

**5. Trays that are held back keep a harmless one off a free shelf for over two and a half hours.**
- Input: put in five roasts, `roast1` to `roast5`, each with `serve=70m`. Add eight meringues,
  `meringue1` to `meringue8`, and then the roots, all with no serving time.
- Right: the roots are due now, on the sixth shelf. By NOTES.md, a tray with no serving time takes the
  first gap that it fits. With seven meringues they do show `load_in=0`, and are out by second 1240.
- Seen: `next` gives `ok tray=roots load_in=5690`, which is half an hour after the roasts are done. No
  meringue is due until second 6950, so the board has the oven empty while nine trays wait. The roots
  come out at second 10774 or later.

**6. A new order takes away the turn of a tray that's due now, which then ends 16 minutes late.**
- Input: put in the gratin. Add the hen and then the fish, each with `serve=50m`. The hen falls due at
  second 867. Ten seconds later, before it's loaded, add the roots with `serve=3h`.
- Right: the hen is still due, since the roots aren't wanted for hours. Just before the `add` it shows
  `load_in=0 late=0`. Loaded at that moment with no roots ordered, it and the fish both end `late=0`.
- Seen: the hen jumps to `load_in=2295 late=1192`, and `next` says to wait 20 minutes and load the fish.
  The hen ends `late=986`.

**7. A dish that will be in time is shown 34 minutes late, and a new order then makes it 16 minutes
late.**
- Input: add the fish with `serve=170m`, the meringue with `serve=105m`, and the souffle and the roast
  with `serve=170m`. At about second 5650, add the roots with `keeps=30m serve=5h`.
- Right: all four are in time, as the first board says. With no roots ordered they all end `late=0`,
  and the roots aren't due until hours after the last is out.
- Seen: with the roast and the meringue inside, the waiting fish shows about `late=2025`, even if no
  roots are ordered. With the roots, the souffle is put off by 17 minutes but stays ahead of the fish,
  which ends `late=943`.

### For the owner to decide

I saw 5 and 6 with the clock moved by hand, and 7 on the built server.

5. **Should unloading a tray before it's done work the sequence out again?** NOTES.md says that it
   doesn't. Put in the beef, add the gratin with `serve=70m` and greens
   (`heat=85-100 humidity=90-100 thickness=8 time=4m serve=35m`), and unload the beef. The oven stands
   empty for 35 minutes, and the greens end 37 minutes late. Repeating `serve 70m gratin` has both in
   time.
6. **Should the cost to the tray that's held back count?** By NOTES.md it doesn't. Put in the fish, and
   add the roast and the meringue with `serve=105m`. They're planned 24 and 2 minutes late. Once the
   fish is done and out, the meringue waits for the roast, which ends in time, and is itself 91 minutes
   late.
7. **Should a board say when it was made?** NOTES.md says that a watcher that falls behind skips to the
   latest board, but it first gets all that the connection had buffered. With 99 trays, one that stopped
   reading for 98 seconds was still connected, and got 54 old boards with nothing to show their age.
