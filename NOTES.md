# Notes

## Rules that must always hold
1. A dish goes in only if one climate suits it and everything already inside, and the oven stays set
   to such a climate.
2. No dish is ever in air that's hotter than it accepts.
3. A probed dish is done only after an unbroken hold at its target temperature. That's the target
   that it has when it's done.
4. Cleaning begins only when exactly zero shelves are occupied, and no food goes in until it ends.
5. A timer never counts cooking that didn't happen: an open door or a cold tray makes it longer.
   A tray that changes the setting may make it shorter.
6. If the door is shut and nobody touches the oven or changes the tray's target, a tray is done at
   the time that was reported.
7. The plan never tells me to load a tray beside one that it can't share with, or into a full oven.
8. A tray is in exactly one place under a name of its own, and moves only when a command names it.
   `target` moves no tray, and changes no dish but the one that it names.
9. The plan never tells me to load a tray now if its change to the setting would add more than five
   minutes to the `late` of a tray that's inside.
10. Once a tray is done, its `late` and its `stale` change only if I change its serving time.
11. No dish is ever sent unless it's done and has waited no longer than its `keeps`.
12. The plan never has a waiting tray finish more than its `keeps` before its serving time.
13. A tray that has left the oven holds no other back, beyond the time that the air needs to change.
14. While the door is shut and no tray is due or done, time alone never takes a dish from `late=0` to
    over five minutes late.
15. A tray that's due now stays due, even if it's late, when I add, cancel, move or change the target
    of an order that's clear of it by an hour. That's an order whose serving time is an hour or more
    after the due tray would be done. If the due tray has no serving time, the order's start has to
    be that much later. So an urgent order can still take the turn of a long dish, even if their
    serving times are hours apart.

## Other rules

### The oven
- The rates of heating and cooling are plausible, and weren't measured.
- The oven is set to the middle of the climates that suit everything inside. When it's empty, it
  preheats for the next tray in the plan, or keeps its setting if no tray is waiting.
- With the door shut, the air moves toward the setting by half a degree and 2% of steam a second.
  An open door cuts the heat and the steam, and stays open until some caller closes it. The air
  then drifts to the room's 20 °C, at first by a few degrees a second. That's the way to load a tray
  that's due, but is refused as `too-hot` beside a dish that had the oven hotter.
- A tray chills the air as it goes in, more if it's colder or thicker. It keeps its starting
  temperature on the rack.
- A center warms faster in steam and slower in thick food, and stops at 100 °C. Steam makes no
  difference in air that's below 20 °C.
- A hold is broken only when the center is below the target, which an open door or a new target may
  cause. It then starts again from nothing, even if the target is changed straight back.
- A cleaning can't be stopped, and leaves the air at 90 °C in full steam.

### Finished trays
- A finished tray stays done if it cools. It keeps its shelf, and its say in the climate, until it's
  unloaded. A new serving time is measured against the second at which it was done.
- A tray goes to the pass however old it is. There it has no shelf and no say in the climate, and
  doesn't stop a cleaning. Its name stays taken until `send` or `cancel` takes it away.

### Cooking early
- If dishes can't all finish at their serving times, the plan cooks some early rather than any late,
  where there's still time and they'd keep. Those that can wait go first, unless going last is the
  way to have all fresh and in time, or less late. Where some have to be late, the plan prefers two
  short waits to one long one, and an early dish has 90 seconds of its `keeps` to spare if that only
  delays dishes that are late anyway.
- A dish that the trays inside would hold up takes the last gap that's in time and leaves it fresh.
  Others are moved to make one only if some waiting dish has both `keeps` and a serving time. A tray
  with no serving time takes the first gap that it fits, whatever its `keeps`.
- If one dish would slow another and both have serving times, the slowed one starts early where
  there's room, so that they can still share. If it doesn't keep long enough for that, the two are
  planned apart, even if one is then late, unless that makes for more lateness.

### Holding back
- Beyond rule 9, the plan holds a tray back for any other that will be inside by its time. A tray
  with no serving time also gives way to a waiting dish that it would make over five minutes later
  in any way, as by going in ahead of it, or by slowing the one that it has to follow. The cost of
  the door or of a cold tray is no reason to wait. Nor is speeding another up, even if that makes it
  stale.
- For a tray that's inside, the `late` that counts is the one that the board would show, which
  supposes that the newcomer stays, and that no hotter dish joins them. So even a short dish may be
  held back. The board shows the wait from the start, unless it's a close call.
- A tray is held back until the one that it would harm is out and the air has had time to change. It
  then takes the first gap that it fits, and doesn't push out a dish that has a serving time. Each
  `add`, `cancel`, `serve`, `target`, `load` and `unload` frees any tray that would no longer do harm.

### When the plan changes
- The sequence is worked out again only on `add`, `cancel`, `serve`, `target`, and the `unload` of an
  unfinished tray. Even for an order that's nearer than rule 15's, or an early `unload`, a tray that's
  due isn't put off and left late if there's less lateness in all with it going in now.
- Between those commands, a tray loses its turn only by being held back. Behind a shut door, the
  board's times just count down until a tray is done, or has been due for 90 seconds. In those 90
  seconds it may push the others back, even if it has no serving time. Otherwise the times slip with
  the oven, and a tray's are revised if its company would make it over two minutes faster or slower.

### Connections
- A watcher's boards and replies come in order: a board shows every command answered before it.
- A caller that's silent for an hour is disconnected, unless it's watching. So is a watcher that
  reads nothing for a minute, and any caller that takes 30 seconds over a line, or closes its sending
  side.
