# Notes

## Open questions
SPEC.md is a short brief, so these were decided without the owner.

- **Is a shared climate enough to admit a dish?** Not here. A dish is also refused while the air is
  still hotter than it accepts, or a custard could follow a pizza into 250 °C. Air that's too cool,
  too damp or too dry doesn't keep a dish out.
- **Does a probed dish stay done if it cools afterward?** Yes. One unbroken hold is enough.
- **Should the oven survive a restart?** It doesn't. Nobody could vouch for a hold while the server
  was down, so it starts cold and empty.
- **Who may call?** Anyone who can reach the port, and any caller may move any tray.
- **Which oven is it?** One with six shelves, and with plausible rates of heating and cooling that
  weren't measured on any real one.

## Rules that must always hold
1. A dish goes in only if one climate suits it and everything already inside, and the oven stays set
   to such a climate.
2. No dish is ever in air that's hotter than it accepts.
3. A probed dish is done only after an unbroken hold at its target temperature.
4. Cleaning begins only when exactly zero shelves are occupied, and no food goes in until it ends.
5. A timer never counts cooking that didn't happen: an open door or a cold tray makes it longer.
6. If the door is shut and nobody touches the oven, a tray is done at the time that was reported.
7. The plan never tells me to load a tray beside one that it can't share with, or into a full oven.
