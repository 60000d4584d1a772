# Notes

## Rules that must always hold
1. A rack isn't pulled if the trip would put any tube in it over its allowance, and nothing else puts a tube over it either, whichever wait its tray gets, whether or not it's held, and whether or not anyone comes.
2. Every tube is in exactly one position, and no two tubes share one.
3. The vault door and the outer hatch are never open together.
4. A tube's exposure counts every second that it has spent in the freezer but out of the vault, and never goes down, even after a crash.
5. A rack gets its full time to recover before it's pulled again.
6. My tray holds only tubes that I asked for. If I come for it in time I get it, and otherwise it goes back to the cold.
7. An accepted list is never lost. Each tube of a PICK ends up picked, or refused with a reason, and a STORE ends with just its tubes in the vault.
8. Unless it's collected first, a tray waits at least 120 seconds whenever all of its tubes can afford that, and never less than 30. HOLD never shortens a wait, and however often I send it, a list gains 60 seconds at most.
9. However the server is stopped or killed, my tray keeps the time that it had, so the `seconds_left` in HOLD's reply is time that I really have.
10. A tube that comes back keeps its allowance and all its exposure, and gains my figure exactly once, whenever the server is killed, and however often I resend the STORE while its list is among the 10,000 that are remembered. Nothing else changes a collected tube's record.
11. The freezer never accepts tubes that it couldn't give back: if the first list to want a new STORE's tubes asks for them all, they're all picked. As any STORE's tray is shelved, each tube can afford a trip by itself and a short wait.
12. A STORE never replies `stage=stored` while one of its tubes is collected.

## Other rules
These are the ones that neither SPEC.md nor README.md gives.

### Lists
- A PICK that's rejected for one tube is rejected whole. Allowances are only judged later, each time that the robot turns to the rack.
- A STORE is rejected whole. A malformed word is reported first, then a name that's in use, then the first faulty entry, and `full` last. An entry's fault is the first that fits of `repeated`, `reserved`, `present`, `gone`, `missing` and `spent`.
- A list is a resend if it has the same name, and the same barcodes or entries in the same order. Leading zeros in a figure make no difference. A resent PICK fetches nothing, even once its list has finished.
- The 10,000 lists that are remembered are of both kinds together. The oldest finished one is forgotten to make room, which frees its name. The same line is then a new list, so a STORE's figures are added again if all of its tubes have been collected since.
- A queued STORE reserves its tubes, which gain nothing while they wait.
- A refusal stands, but its tube is free for another list at once. A tube on a missed tray is free once the tray is back in the vault.
- A tube is never forgotten. At the limit of 200,000, collected tubes can still come back.

### The robot's order of work
- When no tray is out, the oldest queued STORE goes first, and the robot does nothing else until it's shelved. Next comes the oldest ready tray. Otherwise the robot turns to the first recovered rack of the oldest list that has one, and picks from it for every list.
- At the moment that a STORE is shelved, a ready tray, trip or refusal that's due goes before the next STORE. A refusal takes that second's turn, so the next STORE starts a second later.
- Turning to a rack refuses its impossible picks on every list, whether a trip for the others starts, has to wait for the hatch or isn't needed. A trip that can start does so in that second, ahead of a tray that the refusals made ready.
- Picks are tried oldest list first. Within one list, the tube with the least allowance left is tried first, and ties go in the order asked.
- A trip takes all the picks that fit, and isn't made smaller to save a full wait, so a newer list that shares it can leave my tray the short one. A pick that could go by itself, but doesn't fit, waits for the rack's next turn.
- The hatch holds one tray. While it waits, the robot only starts a trip that will end before the tray has to go back, counting a minute that HOLD has added, and doesn't skip ahead to a shorter one.
- A trip that has to wait for the hatch holds no turn, and the robot chooses again each second.
- After a COLLECT, the robot starts nothing until the tray has been handed over and the hatch has shut.

### Racks and trays
- A freezer is stocked once. After that, `--racks` is ignored, even if the freezer has been emptied, and tubes only come in by STORE.
- There's no override of an allowance, so any rack is stuck for good once one of its tubes can't afford the shortest trip.
- A picked tube is warmed for the whole trip, like its neighbors. It then waits on its list's tray, in the vault, in the slot that matches its place in the list.
- A tray is named `tray-N`, for the Nth list of either kind. A rack or a tray that has been emptied is removed.
- Anyone who knows a list's name may collect its tray or hold it.
- A HOLD that comes too early isn't remembered.

### The server
- While the server can't save, the freezer's clock stands still, so nothing warms, recovers or times out. After any pause, the clock makes up at most 10 ms of real time.
- A request that's answered while the server is stopping is saved as usual, and the robot only acts on it after the next start.
- A connection is closed if it's silent for five minutes, or takes over 30 seconds to send one line.
