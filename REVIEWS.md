# Reviews

## 2027-01-07, after HOLD
**No bug found.**

### Tried on the built server
- Odd, partial and overlong lines, malformed figures, and both sides of 2,640, 5,600, 7,400 and 11,000.
- Two runs of eight random callers who picked, held, collected and stored through about 200 kills each. Every figure, refusal and position was checked, and no exposure went down.
- 200,000 tubes with 10,000 unfinished lists, for seven minutes at `--speed 1000`, which finished 2,912 of them. FREEZER was answered within about 10 ms.
- Floods from 50 connections, a suspended process and a disk that refused writes. None cost a tray its time.
- Data from four earlier releases, each with a full tray at the hatch. It opened, and the tray could be held.
- A second server on the same data, directly and through a link. It exits with 3.
- Too little memory. With 1,000 racks in 40 MB, some PICKs got `ERR down`, but I didn't get the clock to stop.

### For the owner to decide
I saw each of these. None counts as a bug, since it's written down already or is the server library's way, but each could hurt a user.

1. **A missed tray can lock healthy tubes in for good.** Store `W4:2640+0` by itself, as README.md advises. Then ask for W4, TB000101 and TB000104 in one list, and don't come. TB000101 has used 2,280 of its 200,000, but is now refused with `protects=W4`. HOLD can bring this about too: with `W5:6240+0`, a held tray that's missed leaves W5 nothing, where one that isn't held would leave it 3,600.
2. **The freezer takes in tubes that it can't all give back.** After `STORE a W1:2640+0 W2:2640+0 H1:200000+0`, `PICK p W1 W2` gets W1 and refuses W2 for good. Rule 10 only holds for the first trip.
3. **Any caller can spoil another's work.** A list's name is enough to collect its tray, or to hold it as in 1. Two one-tube trips lock rack-10 for good.
4. **The clock runs on while the server stops, when no new caller can connect.** At `--speed 10`, HOLD replied with `seconds_left=30`. I sent SIGTERM while another connection had half a line pending. Connecting to COLLECT was refused, and after a restart the tray was `returned`. Such a stop takes about 3.5 real seconds, which rule 13 doesn't allow for. A connection that was already open could still COLLECT, and no time is lost to SIGKILL or to a stop with idle callers.
5. **A STORE can't always be told from its resend.** Borrow TB000301 twice, and send `STORE back TB000301+900` after each loan. The second gets `stage=stored`, but the tube stays `collected` and gains nothing. The other way round, a STORE that I resent after its tube's next loan and 10,000 more lists added its 900 again.
6. **A finished list can be forgotten within a second.** After one refused PICK, 10,000 queued STOREs took half a second to send, and its STATUS then got `ERR missing`.
7. **A bad copy of a killed server's data starts with only a log line.** With `state.1` cut short, a collected tube was back in its rack at exposure 0, and a confirmed STORE was gone. After a clean stop, such cuts make it exit with 4, though README.md and NOTES.md say that it starts.
8. **Swapping the data folder under a running server can lose a confirmed request.** One PICK got `OK` before the `ERR down`s began, and was missing after a restart.
9. **HOLD replies `OK` when it adds nothing** to a fragile tray, and only `seconds_left` shows that. This is the open question in NOTES.md.
