# Notes

## Open questions
- Is this what you mean by "clear of all the others by an hour" in rule 18? I took it to cover any
  order whose serving time is an hour or more after the due tray would be done. If that tray has no
  serving time, the order's start has to be that much later. So an urgent order can still take the
  turn of a long dish, even if their serving times are hours apart.

## Rules that must always hold
1. A dish goes in only if one climate suits it and everything already inside, and the oven stays set
   to such a climate.
2. No dish is ever in air that's hotter than it accepts.
3. A probed dish is done only after an unbroken hold at its target temperature. That's the target
   that it has when it's done.
4. Cleaning begins only when exactly zero shelves are occupied, and no food goes in until it ends.
5. A timer never counts cooking that didn't happen: an open door or a cold tray makes it longer.
   A tray that changes the setting may make it shorter.
6. If the door is shut and nobody touches the oven or changes the tray's target, a tray is done at
   the time that was reported.
7. The plan never tells me to load a tray beside one that it can't share with, or into a full oven.
8. A tray is in exactly one place under a name of its own, and moves only when a command names it.
9. The plan never tells me to load a tray now if its change to the setting would add more than five
   minutes to the `late` of a tray that's inside.
10. Once a tray is done, its `late` changes only if I change its serving time.
11. No dish is ever sent unless it's done and has waited no longer than its `keeps`.
12. The plan never has a waiting tray finish more than its `keeps` before its serving time.
13. While no dish has `keeps`, the commands other than `send` and `target` answer as they did before
    there was such a field, apart from the plan's advice and the preheating that follows it.
14. `target` moves no tray, and changes no dish but the one that it names.
15. Until `target` is used, every other command answers as it did before there was such a command,
    with the same exception.
16. A tray that has left the oven holds no other back, beyond the time that the air needs to change.
17. While the door is shut and no tray is due or done, time alone never takes a dish from `late=0` to
    over five minutes late.
18. A tray that's due now and in time stays due when I add, cancel or move an order that's clear of
    all the others by an hour or more.

## Other rules
- A dish is refused while the air is still hotter than it accepts, even if it shares a climate. Air
  that's too cool, too damp or too dry doesn't keep a dish out.
- A probed dish stays done if it cools afterward.
- Nothing is saved, so the oven starts cold and empty.
- There's no sign-in. Anyone who can reach the port may move any tray.
- The oven has six shelves, and plausible rates of heating and cooling that weren't measured.
- The oven is set to the middle of the climates that suit everything inside. When it's empty, it
  preheats for the next tray in the plan, or keeps its setting if no tray is waiting.
- With the door shut, the air moves toward the setting by half a degree and 2% of steam a second.
  An open door cuts the heat and the steam, and stays open until some caller closes it. The air
  then drifts to the room's 20 °C, and is never left hotter or steamier than behind a shut door.
- A tray chills the air as it goes in, more if it's colder or thicker. It keeps its starting
  temperature on the rack.
- A center warms faster in steam and slower in thick food, and stops at 100 °C. Steam makes no
  difference in air that's below 20 °C.
- A timer starts once its tray's center is at 20 °C. It runs at full pace when the air is at the
  setting or at the middle of the dish's range, whichever is lower. It slows below that, and stops
  40 degrees below, or at 20 °C.
- A hold that's broken starts again from nothing. An open door doesn't break it unless the center
  falls below the target.
- A new target never adds to a hold. One that's above the center breaks the hold, and changing it
  straight back doesn't restore it.
- A finished tray keeps its shelf, and its say in the climate, until it's unloaded.
- A finished tray's `late` is how far the second at which it was done fell after its serving time,
  or 0. A new serving time is measured against that same second.
- A tray may be unloaded before it's done. The oven then forgets it, so it has to be added again.
- A dish's `keeps` counts from the second at which it's done, in the oven or out. Its `stale` goes
  by that second too, and then changes only with its serving time.
- A done tray with `keeps` goes to the pass when it's unloaded, however old it is. Any other is
  forgotten. On the pass it has no shelf and no say in the climate, and doesn't stop a cleaning. Its
  name stays taken until `send` or `cancel` takes it away.
- `send` takes all of its trays or none, whatever the door, a cleaning or their serving times.
- `add` is refused while the rack and the pass together hold 100 or more. `unload` is never refused
  for room.
- The plan is advice. Any waiting tray may be loaded at any time, if the oven admits it.
- If dishes can't all finish at their serving times, the plan cooks some early rather than any late,
  where there's still time and they'd keep. A dish that the trays inside would hold up takes the last
  gap that's in time. Others are moved to make one only if some waiting dish has both `keeps` and a
  serving time. A tray with no serving time takes the first gap that it fits, whatever its `keeps`.
- Of dishes that can't all finish at their serving times, those that can wait go first. If the plan
  finds no way to have all both fresh and in time, a dish is late rather than stale. Staying fresh
  outranks taking an earlier gap, and starting early to share.
- A dish that can wait still goes last if that's the way to have all fresh and in time, or less late.
  Where some have to be late, the plan prefers two short waits to one long one.
- A dish that's cooked early has 90 seconds of its `keeps` to spare, if that only delays dishes that
  are late anyway.
- If a dish doesn't keep long enough to start early and share with one that would slow it, the two
  are planned apart, even if one is then late, unless that makes for more lateness.
- Hurrying a tray that's inside is no reason to hold another back, even if it makes that one stale.
- The plan holds a tray back if its change to the setting would add more than five minutes to the
  `late` of a tray that's inside, or that will be by then. A tray with no serving time also gives way
  to those that have one and go in after it. The cost of the door or of a cold tray doesn't count.
- For a tray that's inside, that `late` is the one that the board would show, which supposes that the
  newcomer stays, and that no hotter dish joins them. So even a short dish may be held back. If both
  have serving times and there's room, the plan starts the slowed dish early instead, so that they can
  still share. Otherwise the board shows the wait from the start, unless it's a close call.
- A tray is held back until the one that it would harm is out and the air has had time to change. It
  then takes the first gap that it fits, and doesn't push out a dish that has a serving time. Each
  `add`, `cancel`, `serve`, `target`, `load` and `unload` frees any tray that would no longer do harm.
- Trays with no serving time also wait if they'd make a waiting dish over five minutes later in some
  roundabout way, as by slowing the one that it has to follow.
- The plan's sequence is worked out again only on `add`, `cancel`, `serve`, `target`, and the `unload`
  of an unfinished tray. Between those, a tray loses its turn only by being held back. The times slip
  with the oven, and a tray's are revised if its company would make it over two minutes faster or slower.
- A tray that's due keeps its turn as in rule 18 even if it's late, or the command is `target`. Nor
  does a nearer order or an early `unload` put it off and leave it late, if there's less lateness in
  all with it going in now.
- Behind a shut door, the board's times just count down until a tray is done, or has been due for 90
  seconds. In those 90 seconds it may push the others back, even if it has no serving time.
- A tray that's due may still be refused as `too-hot` beside a dish that had the oven hotter. Holding
  the door open cools the air by a few degrees a second.
- A cleaning can't be stopped, and leaves the air at 90 °C in full steam.
- A watcher's boards and replies come in order: a board shows every command answered before it.
- A caller that's silent for an hour is disconnected, unless it's watching. A watcher that falls
  behind skips to the latest board, and one that reads nothing for a minute is disconnected.
  So is any caller that takes 30 seconds over a line, or closes its sending side.
