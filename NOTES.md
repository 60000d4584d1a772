# Notes

## Open questions about the spec
- **Can a rack be stuck for good?** Yes. Exposure only grows, so once one tube can't afford the shortest trip, nothing in its rack can be fetched. The spec gives no override, so there is none. Two one-tube lists are enough for `rack-10`, and any caller can do it.
- **Does the allowance cover the hatch too?** The spec only speaks of pulling racks. We assume so: a tube is only picked if it can also afford to wait at the hatch for the whole time and go back. This refuses callers who would have come at once: fetching a new rack's tubes one at a time strands 15 of the 96, and a tube with an allowance of 20,000 can't be fetched again once its tray has been missed twice. The alternative is a shorter wait for a tray that can't afford the full one.
- **Should a fragile tube be picked first?** Picks are tried in the order that they were asked for. So a trip for an earlier one can use up what a later one needed, where the other order would have fetched both. The alternative is to let the tube with the least to spare go first.
- **What becomes of an uncollected tray?** It's shelved in the vault as one more rack, and a new list can ask for its tubes. Putting each tube back in its old slot would warm all of its old neighbors again.
- **Do tubes ever come in?** The spec only fetches them. A new freezer is stocked once, and a collected tube never returns.
- **Who may collect a tray?** The spec has no accounts, so anyone who knows the list's name may, and the server only listens on this machine.
- **Should it fit in less memory?** README.md asks for 512 MB. With 64 MB and 1,000 racks, it accepts lists that it then has no room to gather, and its clock stops with tubes out of the vault. The alternatives are to remember fewer lists, or to keep them on disk.
- **Should it start from a log that has been cut short?** It does, since the store takes that for a write that a crash tore, and logs a line. If the file was cut some other way, as by a bad copy, the latest lists and exposure are lost. The alternative is to check it against a backup.

## Rules that must always hold
1. A rack isn't pulled if the trip would put any tube in it over its allowance, and nothing else puts a tube over it either.
2. Every tube is in exactly one position, and no two tubes share one.
3. The vault door and the outer hatch are never open together.
4. A tube's exposure counts every second that it has spent out of the vault, and never goes down, even after a crash.
5. A rack gets its full time to recover before it's pulled again.
6. My tray holds only tubes that I asked for. If I come for it in time I get it, and otherwise it goes back to the cold.
7. A list that was accepted isn't lost, and each of its tubes ends up picked or refused with a reason.

## Other rules
- The freezer's clock stands still while the server is down or can't save. Nothing warms, recovers or times out meanwhile, and afterward it makes up at most 10 ms of real time.
- `--racks` is ignored once a freezer has been stocked, even if it has since been emptied.
- A PICK that's rejected for one tube is rejected whole. Allowances are only judged later, when the rack's turn comes.
- When the hatch is free, the oldest ready tray goes first. Otherwise the robot fetches the first recovered rack of the oldest list that has one, and picks from it for every list.
- If a rack can't afford all of its picks, the trip takes those that fit, oldest list first. A pick is refused only when a trip for it alone would put a tube over its allowance.
- A picked tube is warmed for the whole trip, like its neighbors. It then waits on its list's tray, in the vault, in the slot that matches its place in the list.
- The hatch holds one tray. While it waits, the robot only starts a trip that will end before the tray has to go back, and doesn't skip ahead to a shorter one.
- After a COLLECT, the robot starts nothing until the tray has been handed over and the hatch has shut.
- A tray is named `tray-N`, for the Nth list. A rack or a tray that has been emptied is removed.
- A refused tube is free for another list at once, and a tube on an uncollected tray once the tray is back in the vault.
- The server remembers 10,000 lists, and forgets the oldest finished one to make room, which frees its name. It never forgets a tube.
- A connection is closed if it's silent for five minutes, or takes over 30 seconds to send one line.
