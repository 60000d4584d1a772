# Notes

## Open questions about the spec
- **Should a trip that's waiting for the hatch keep its turn after a refusal?** The ticket says that refusals don't put the trip off, and a trip that can start does so in that same second. But the robot has never held a turn for one that must wait: it chooses again each second. So a tray that the refusal made ready goes to the hatch first, and if the oldest list no longer wants that rack, its other racks go first.

## Rules that must always hold
1. A rack isn't pulled if the trip would put any tube in it over its allowance, and nothing else puts a tube over it either, whichever wait its tray gets, whether or not it's held, and whether or not anyone comes.
2. Every tube is in exactly one position, and no two tubes share one.
3. The vault door and the outer hatch are never open together.
4. A tube's exposure counts every second that it has spent in the freezer but out of the vault, and never goes down, even after a crash.
5. A rack gets its full time to recover before it's pulled again.
6. My tray holds only tubes that I asked for. If I come for it in time I get it, and otherwise it goes back to the cold.
7. A PICK that was accepted isn't lost, and each of its tubes ends up picked or refused with a reason.
8. A tray waits at least the full 120 seconds whenever all of its tubes can afford that, and never less than 30, unless it's collected first.
9. A tube that comes back keeps its allowance and all its exposure, and gains my figure exactly once, whenever the server is killed, and however often I resend the STORE while its list is among the 10,000 that are remembered. Nothing else changes a collected tube's record.
10. The freezer never accepts tubes that it couldn't give back: if the first list to want a new STORE's tubes asks for them all, they're all picked. As any STORE's tray is shelved, each tube can afford a trip by itself and a short wait.
11. An accepted STORE is never lost, and ends with just its tubes in the vault.
12. HOLD never shortens a wait. However often I send it, a list gains 60 seconds at most.
13. The `seconds_left` in HOLD's reply is time that I really have, even if the server is killed and started again.
14. A STORE never replies `stage=stored` while one of its tubes is collected.
15. However the server is stopped, my tray keeps the time that it had.

## Other rules
- The freezer's clock stands still while the server is down or can't save, and from SIGTERM or SIGINT on, though a second that's under way may finish. Nothing warms, recovers or times out meanwhile, and afterward it makes up at most 10 ms of real time.
- A request that's answered while the server is stopping is saved as usual, and the robot only acts on it after the next start.
- `--racks` is ignored once a freezer has been stocked, even if it has since been emptied.
- A new freezer is stocked once. After that, tubes only come in by STORE.
- A PICK that's rejected for one tube is rejected whole. Allowances are only judged later, each time that the robot turns to the rack.
- A STORE is rejected whole. A malformed word is reported first, then a name that's in use, then the first faulty entry, and `full` last.
- An entry's fault is the first that fits of `repeated`, `reserved`, `present`, `gone`, `missing` and `spent`.
- A STORE is the same one again if it has the same entries in the same order. Leading zeros in a figure make no difference.
- A STORE that an earlier release accepted still goes in, and can be resent, even if its tubes only have the 2,640 that a trip for one takes. They may not all be fetched.
- Once a STORE has been forgotten, the same line is a new list, so its figures are added again if all of its tubes have been collected since.
- A queued STORE reserves its tubes, but they gain nothing, and only go on record with their figures as the hatch opens for them.
- Loading only starts when the robot is free, the hatch is shut and no tray is out. The oldest queued STORE then goes ahead of ready trays and trips, and the robot does nothing else until it's shelved.
- At the moment that a STORE is shelved, a ready tray, trip or refusal that's due goes before the next STORE. A refusal takes that second's turn, so the next STORE starts a second later.
- When the hatch is free and no STORE goes, the oldest ready tray goes first. Otherwise the robot fetches the first recovered rack of the oldest list that has one, and picks from it for every list.
- Picks are tried oldest list first. Within one list, the tube with the least allowance left is tried first, and ties go in the order asked.
- The allowance covers the hatch too. A tube may be picked if it can afford its trip and then the 2,000 of a missed short wait.
- A trip takes all the picks that fit, and isn't made smaller to save a full wait. A pick that could go by itself, but doesn't fit, waits for the rack's next turn.
- A pick is refused only when a trip for it alone would put a tube over its allowance. Every such pick from a rack, on every list, is refused in the second that the robot turns to that rack, whether a trip for the others starts, has to wait for the hatch or isn't needed. A trip that can start still does so in that second, ahead of a tray that the refusals made ready.
- A rack may be stuck for good, once one of its tubes can't afford the shortest trip. There's no override of an allowance.
- A picked tube is warmed for the whole trip, like its neighbors. It then waits on its list's tray, in the vault, in the slot that matches its place in the list.
- A tray's wait is settled as it leaves the vault, and a restart doesn't change it. It's the full 120 seconds if every tube on it has at least 7,400 left, and otherwise the short 30. There's nothing in between.
- Only HOLD lengthens a wait: by 60 seconds, once, while the list is `at_hatch`, and if every tube can afford those, the rest of the wait and the way back. If a tube can't, HOLD adds nothing, not even part of the minute, and still replies as STATUS does. A HOLD that comes too early isn't remembered.
- The hatch holds one tray. While it waits, the robot only starts a trip that will end before the tray has to go back, counting a minute that HOLD has added, and doesn't skip ahead to a shorter one.
- Anyone who knows a list's name may collect it or hold it.
- After a COLLECT, the robot starts nothing until the tray has been handed over and the hatch has shut.
- An uncollected tray is shelved as one more rack, and a new list can ask for its tubes.
- A tray is named `tray-N`, for the Nth list of either kind. A rack or a tray that has been emptied is removed.
- A refusal stands, but its tube is free for another list at once. A tube on an uncollected tray is free once the tray is back in the vault.
- The server remembers 10,000 lists of both kinds together, and forgets the oldest finished one to make room, which frees its name.
- It never forgets a tube, and knows at most 200,000, counting collected and queued ones. At that limit, tubes can still come back.
- A connection is closed if it's silent for five minutes, or takes over 30 seconds to send one line.
- The server may need 512 MB. With less, it can accept lists that it has no room to gather, and its clock then stops. With far too little, the clock can run on while nobody is answered.
- After a kill, it still starts from a log that has been cut short, and logs a line. Whatever was cut off is lost. After a clean stop, such a log makes it exit with 4.
- Data from before there was HOLD, STORE or two waits still opens. A tray that's out in it keeps the time that it had, and can be held.
