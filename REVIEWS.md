# Reviews

## 2027-01-07, after HOLD
**No bug found.**

### Tried on the built server
- Odd, partial and overlong lines, malformed figures, and both sides of 2,640, 5,600, 7,400 and 11,000.
- Two runs of eight random callers who picked, held, collected and stored through about 200 kills each. Every figure, refusal and position was checked, and no exposure went down.
- 200,000 tubes with 10,000 unfinished lists, for seven minutes at `--speed 1000`, which finished 2,912 of them. FREEZER was answered within about 10 ms.
- Floods from 50 connections, a suspended process and a disk that refused writes. None cost a tray its time.
- Data from four earlier releases, each with a full tray at the hatch. It opened, and the tray could be held.
- A second server on the same data, directly and through a link. It exits with 3.
- Too little memory. With 1,000 racks in 40 MB, some PICKs got `ERR down`, but I didn't get the clock to stop.

### For the owner to decide
I saw each of these. None counts as a bug, since it's written down already or is the server library's way, but each could hurt a user.

1. **A missed tray can lock healthy tubes in for good.** Store `W4:2640+0` by itself, as README.md advises. Then ask for W4, TB000101 and TB000104 in one list, and don't come. TB000101 has used 2,280 of its 200,000, but is now refused with `protects=W4`. HOLD can bring this about too: with `W5:6240+0`, a held tray that's missed leaves W5 nothing, where one that isn't held would leave it 3,600.
2. **The freezer takes in tubes that it can't all give back.** After `STORE a W1:2640+0 W2:2640+0 H1:200000+0`, `PICK p W1 W2` gets W1 and refuses W2 for good. Rule 10 only holds for the first trip.
3. **Any caller can spoil another's work.** A list's name is enough to collect its tray, or to hold it as in 1. Two one-tube trips lock rack-10 for good.
4. **The clock runs on while the server stops, when no new caller can connect.** At `--speed 10`, HOLD replied with `seconds_left=30`. I sent SIGTERM while another connection had half a line pending. Connecting to COLLECT was refused, and after a restart the tray was `returned`. Such a stop takes about 3.5 real seconds, which rule 13 doesn't allow for. A connection that was already open could still COLLECT, and no time is lost to SIGKILL or to a stop with idle callers.
5. **A STORE can't always be told from its resend.** Borrow TB000301 twice, and send `STORE back TB000301+900` after each loan. The second gets `stage=stored`, but the tube stays `collected` and gains nothing. The other way round, a STORE that I resent after its tube's next loan and 10,000 more lists added its 900 again.
6. **A finished list can be forgotten within a second.** After one refused PICK, 10,000 queued STOREs took half a second to send, and its STATUS then got `ERR missing`.
7. **A bad copy of a killed server's data starts with only a log line.** With `state.1` cut short, a collected tube was back in its rack at exposure 0, and a confirmed STORE was gone. After a clean stop, such cuts make it exit with 4, though README.md and NOTES.md say that it starts.
8. **Swapping the data folder under a running server can lose a confirmed request.** One PICK got `OK` before the `ERR down`s began, and was missing after a restart.
9. **HOLD replies `OK` when it adds nothing** to a fragile tray, and only `seconds_left` shows that. This is the open question in NOTES.md.

## 2027-01-07, a second look
**No bug found.** I looked where the review above didn't, and didn't go through README.md's proved list again.

### Tried on the built server
- Both doors, second by second, with a COLLECT at each second of trips for 1, 2, 3 and 8 picks, and a STORE queued. In all 76 runs, each door was open for just the right seconds, and the exposures were exact.
- Real time. At `--speed 1`, a held tray waited 180.0 seconds, and connections were closed after just 30 seconds or five minutes. Speeds of 3, 7, 333 and 999 were right to within 1%.
- Nearly 200,000 tubes and 10,000 lists of 96, with the longest names and barcodes, under `STET_MEMORY=512M`. It used 189 MB, and restarted in 0.3 seconds.
- 75 kills and stops while that freezer's log was being rewritten, over 109,000 more PICKs. It always started, with the latest 300 confirmed lists and 300 others that I sampled.
- 60 kills around the stocking of a new freezer, which was never left half stocked.
- Each data file removed or emptied. It either lost nothing or exited with 4. Also odd `--data` paths, one data folder inside another, and a port that's in use.
- Going back to the release before HOLD, and forward again, which lost nothing. That release only refused the data while a held tray was out, so README.md's warning is stronger than it need be.
- CR LF, a STORE cut off in the middle of its figure, a HOLD ahead of 1,000 other requests, and a caller who's slow to read 5,000 replies.

### For the owner to decide
I saw each of these, and number them on from those above. None counts as a bug, since the rules allow it or it takes far less memory than README.md asks for.

10. **A pick that can never be made holds up its list while newer lists use the rack.** Store `W:2640+0` with 15 healthy tubes, and fetch one of those, which leaves W too little to be fetched. Send `PICK me W TB000101`, while someone else asks for the healthy tubes one at a time. W stayed `waiting` through eight trips of its rack, and was only refused after about 1,170 seconds, with TB000101 on the tray all that time. With no other caller, the tray came in about 120. NOTES.md says that allowances are judged "when the rack's turn comes". If that means its first turn, this is a bug.
11. **A STORE can't be corrected or withdrawn, even while it's queued.** Borrow TB000101 and TB000102, and bring back the first, but type `STORE a TB000102+900`. TB000102 is then shown in the vault, and its real return, with 30,000 to add, gets `ERR present`. After a mistyped allowance, the right one gets `ERR exists`, or `ERR reserved` under a new name.
12. **Abandoned lists tie up the hatch, and nobody can cancel them.** Ask for TB000101 to TB000130 as 30 lists while rack-1 is recovering, and leave. A PICK from rack-2 that's sent as the first tray arrives waits 65 minutes for its own, while each of the 30 goes out for its full wait.
13. **A newer list can cut my wait from 120 seconds to 30.** Once `STORE a F:8100+0 H1:200000+0 H2:200000+0` is stored, `PICK me F` gets 120. If `PICK other H1 H2` follows it before the trip, they share that trip, and it gets 30. STATUS doesn't say so until the count has begun.
14. **With far too little memory, the clock runs on while nobody is answered.** On 1,000 racks, HOLD replied with `seconds_left=180`. I killed the server, and started it with `STET_MEMORY=16M`. It printed `listening` and logged that memory was short, but never answered COLLECT, and the tray went back. The large freezer above gave no answers at 165 MB. README.md and NOTES.md only warn of `ERR down` and a stopped clock, and its clock did stop at 170 to 200 MB.
