# Robotic sample freezer

This is a TCP server that plays a biobank's automated freezer. You submit a list of barcodes, poll its progress, and collect a tray at the hatch, where you can also hand in new tubes and borrowed ones. Fetching a tube warms every other tube in its rack, so the freezer shares trips between lists, rests racks between trips, and refuses a pick that would put any tube over its lifetime allowance.

## Try it
Build the server, and start a new freezer that runs five times faster than real time.

    stet build
    tmp/main --port 7000 --speed 5 --data "$(mktemp -d)"

Connect from another terminal, as with `nc 127.0.0.1 7000`, and ask for three tubes. You type what follows each `>`.

    > PICK study-7 TB000101 TB000102 TB001096
    OK 4
    list=study-7 stage=gathering waiting=3 picked=0 refused=0
    tube=TB000101 outcome=waiting
    tube=TB000102 outcome=waiting
    tube=TB001096 outcome=waiting

Collect the tray between 5 and 25 seconds later, while `STATUS study-7` shows `stage=at_hatch`. The third tube is too worn to be fetched.

    > COLLECT study-7
    OK 4
    list=study-7 stage=handing_over waiting=0 picked=2 refused=1
    tube=TB000101 outcome=picked
    tube=TB000102 outcome=picked
    tube=TB001096 outcome=refused protects=TB001096

The trip also warmed the tubes that stayed in the rack.

    > TUBE TB000103
    OK 1
    tube=TB000103 exposure=280 allowance=20000 place=vault rack=rack-1 slot=A3

Give the hatch a second to open, and TB000101 is on loan. When you bring it back, say how much exposure it gained while it was away. Here a new tube comes in with it.

    > STORE back-7 TB000101+900 N1:50000+0
    OK 3
    list=back-7 stage=queued tray=tray-2 tubes=2
    tube=TB000101 slot=A1
    tube=N1 slot=A2

Five seconds later, both are in the vault, and the way in has added 400 to each.

    > STATUS back-7
    OK 3
    list=back-7 stage=stored tray=tray-2 tubes=2
    tube=TB000101 slot=A1
    tube=N1 slot=A2
    > TUBE N1
    OK 1
    tube=N1 exposure=400 allowance=50000 place=vault rack=tray-2 slot=A2

## Running it
| Option | Meaning (and default) |
|-|-|
| `--port N` | Where to listen, on 127.0.0.1. There's no sign-in. |
| `--data DIR` | Where the freezer is saved (`data`). |
| `--racks N` | How many racks a new freezer is stocked with, up to 1,000 (20). |
| `--speed N` | How many times faster than real time it runs, up to 1,000 if the disk keeps up (1). |

Stop it with SIGTERM or Ctrl-C. The freezer's clock stands still from then until the next start, apart from a second that's already under way, so a tray at the hatch keeps its time. The server takes up to 4 seconds to answer requests that have begun to arrive.

| Exit code | Meaning |
|-|-|
| 0 | It stopped cleanly. |
| 1 | It couldn't listen on the port, or failed in a way that isn't listed here. |
| 2 | An option is bad, or the data is from a release that this one can't follow. |
| 3 | Another server is using the data. |
| 4 | The data is damaged. |
| 101 | It hit a bug outside any request. |
| 102 | It ran out of memory. |
| 143 | Stopping it interrupted a write. |

## The freezer
Exposure is in degree-seconds above the vault's −80 °C. Times are on the freezer's own clock.

| | Takes | Adds to each tube |
|-|-|-|
| A rack's trip to the robot's bench | 5 s out, 2 s for each pick, 5 s back | 20 a second |
| A rack's recovery in the vault | 120 s | nothing |
| A tray's way to the hatch, or back | 5 s | 20 a second |
| A tray's wait at the hatch | up to 120 s, or up to 30 s, and 60 s more if it's held | 60 a second |
| Opening the outer hatch to hand a tray over | 5 s | nothing |
| Loading a STORE's tray through the open hatch | 5 s | 60 a second |
| That tray's way to the vault | 5 s | 20 a second |

A tray waits the full 120 seconds if every tube on it has at least 7,400 of its allowance left as it leaves the vault, and otherwise the short 30. Once the tray is at the hatch, STATUS counts its wait down in `seconds_left`, and HOLD can add 60 seconds to either wait, once.

A missed tray goes back to the vault as one more rack, and a new list can ask for its tubes. It costs each of them 7,400 after the full wait and 2,000 after the short one, including the way out and back, and 3,600 more if it was held. A tube is only picked if it can afford its trip and then 2,000.

A tube is taken in if it has 2,600 left, plus 40 for each entry in its STORE. That's 2,640 for one tube and 6,440 for 96, and pays for the way in, one trip for the whole tray and a short wait. So if the first list to want those tubes asks for them all, it gets them all.

The racks are `rack-1`, `rack-2` and so on, with 96 slots from A1 to H12. A stocked tube's barcode is `TB`, four digits for the rack and two for the slot that it started in. Allowances are 200,000, 50,000 and 20,000 in turn. The last tube of every tenth rack is worn, with only 600 left, so try those racks to see refusals.

## The protocol
A request is one line of ASCII words, with its command in capitals. It may have extra spaces, and may end in CR LF. The reply is `OK n` and then n lines of `key=value` fields, or one `ERR` line.

| Request | Reply |
|-|-|
| `PICK list barcode…` | Submits 1 to 96 tubes, under a name of up to 64 of `a-z`, `0-9` and `-`. Replies as STATUS does. |
| `STORE list entry…` | Hands in 1 to 96 tubes, under a name as for PICK. Replies as STATUS does. |
| `STATUS list` | The list's stage. For a PICK, each tube's outcome: `waiting`, `picked`, or `refused` with the tube that this `protects`. For a STORE, its tray and each tube's slot. |
| `COLLECT list` | Calls for the tray at the hatch. It's handed over as soon as the hatch can open. Replies as STATUS does. |
| `HOLD list` | Adds 60 seconds to the tray's wait while it's `at_hatch`, if its tubes can afford that. It changes nothing if it's sent again, or once the list is `handing_over` or `collected`. Replies as STATUS does. |
| `TUBE barcode` | Its lifetime exposure, its allowance and its place: `vault`, `robot`, `hatch` or `collected`. |
| `RACK name` | A rack or a tray, how many more seconds it's `recovering`, and its tubes. |
| `FREEZER` | Both doors, what's out of the vault, and how many racks and unfinished lists there are. |

A PICK goes through `gathering`, `ready`, `delivering` and `at_hatch`. Then it's `handing_over` and `collected`, or if nobody comes, `returning` and `returned`. If nothing could be picked, it ends as `refused`. A tube that a trip by itself couldn't fetch is refused as soon as the robot turns to its rack.

A STORE's entry is `BARCODE:ALLOWANCE+EXPOSURE` for a new tube, or `BARCODE+EXPOSURE` for a collected one that's coming back, whose figure is added to its record. A barcode is up to 16 of `A-Z` and `0-9`, and a number is one to nine digits.

A STORE goes through `queued`, `loading`, `shelving` and `stored`. It's queued until the robot is free, the hatch is shut and no tray is out, and its tubes only go on record as loading starts. It goes ahead of picks, but they get a turn between two STOREs. Its tubes can be picked once the tray has recovered.

| Error | Meaning |
|-|-|
| `args`, `bad WORD` | There are too few or too many words, or this one is malformed. |
| `missing NAME` | There's no such tube, rack or list. |
| `exists LIST` | A different list has that name, or this STORE is already `stored` and one of its tubes is now `collected`. |
| `repeated BARCODE`, `reserved BARCODE`, `gone BARCODE` | The tube is named twice, is on another unfinished list, or has been collected. |
| `present BARCODE`, `spent BARCODE` | The tube to be stored is already in the freezer, or, counting your figure, has less than 2,600 left plus 40 for each entry in the STORE. |
| `away LIST` | Its tray isn't at the hatch, or it's a STORE. |
| `full` | There are 10,000 unfinished lists, or the new tubes would make more than 200,000, counting collected and queued ones. |
| `down` | The request may not have been saved. It's safe to send the same PICK, STORE, COLLECT or HOLD again, as it is if no reply comes, for as long as its list is among the 10,000 that are remembered. |
| `unknown`, `long`, `crowded` | The line isn't a command or is over 4,096 bytes, or there are too many connections. The connection is closed. |

## Warnings
### If you use the freezer
- **Check a list before you send it.** A STORE can't be corrected, and no list can be canceled.
- **You may have only 30 seconds to collect your tray.** One tube with less than 7,400 left is enough for that.
- **If you're running late, send HOLD, and read its `seconds_left`.** It adds nothing if a tube couldn't afford the whole minute, which is when it had less than 11,000 left as the tray left the vault for the full wait, or less than 5,600 for the short one.
- **Try not to miss a tray.** That can leave a tube too little for another trip, and then nothing on that tray can be fetched again.
- **Ask for a worn tube by itself.** A missed tray becomes one rack, so a worn tube on it can lock healthy ones in with it.
- **Store a worn tube by itself too.** A STORE's tray also becomes one rack, and every trip warms all of it. So fetching just some of its neighbors can use up a worn tube, which then locks in the rest of its tray for good.
- **Give each return a new name.** A second return can't be told from a late resend of the first. So once a STORE is `stored`, sending it again gets `ERR exists`, and changes nothing, while any of its tubes is at `place=collected`. After that error, STATUS shows that the earlier STORE went in.

### If you run the server
- **Allow it 512 MB,** since it keeps everything in memory. With all 200,000 tubes and 10,000 long lists it uses about 230 MB, or 260 MB if each tube was stored by itself. If memory runs short, a PICK or a STORE gets `ERR down` and the freezer's clock may stop. With far too little memory, the clock can run on while nobody is answered, so a tray can be missed.
- **Don't move or replace the data of a running server.** That can lose a confirmed request.
- **Take care when you copy the data.** A log that's cut short gives exit code 4 if the server had stopped cleanly. After a kill, the server only logs a line and starts from it, so a bad copy can lose the latest lists and exposure.
- **Keep a copy of old data if you may want to go back.** The releases from before HOLD or STORE may refuse what this one saves. Every earlier release's data still opens, and a tray that's out in it keeps its time and can be held.
- **A STORE that an earlier release accepted may not give all of its tubes back.** It still goes in, and can be resent, even if they only have the 2,640 that a STORE of one needs.

## How sure it is
### Proved
The compiler proves these of the freezer's saved state, whatever callers do.

- **No tube is ever over its allowance.** A rack is only pulled if every tube in it can afford the whole trip. A tray only goes out, or is held, if its tubes can afford its whole wait and the way back.
- **Every tube is in exactly one position.** No two share one, none is lost, and none is reserved by two lists.
- **The vault door and the outer hatch are never open together.**
- **Exposure is exact.** A tube gains the warmth of each second that it's out of the vault and not yet collected, and its STORE's figure once. Nothing else changes its exposure, and nothing changes its allowance.
- **Racks recover.** A rack or a tray that comes back stays in the vault for 120 seconds, unless it has been emptied.
- **Lists are kept.** A list is saved with just the tubes that were sent, and isn't forgotten before it has finished. Until then, a tube that's picked or refused stays so.
- **A plan leaves out no pick that would fit.** Of the picks that the robot finds for a rack, none is left waiting if a trip by itself couldn't afford it.
- **Your tray holds just the tubes that were picked for you.** It gets its whole wait of 120 or 30 seconds, unless it's collected first. HOLD adds 60 seconds to that wait, once, if every tube can afford them, and never shortens it.
- **A COLLECT is accepted while its tray waits at the hatch.** That tray then never goes back, and only leaves through the open hatch. Only the tubes of a tray that was called for are recorded as collected.
- **A new STORE is only accepted if its tubes can afford to be fetched together.** Ten seconds after any STORE starts loading, its tray is in the vault with just its tubes. Resending it while it's remembered changes nothing, and isn't accepted as stored while one of its tubes is collected.
- **None of the freezer's own checks can fail as a second passes,** which would stop its clock for good.

The proofs start from a new freezer. They trust the store to save and read back its rows, and the machine to say when a door is open. They don't cover a full disk or full memory, the store's own panics, or the compiler's guards, such as the one on the clock's overflow. Data from disk isn't checked in full, but each change is checked as it's saved, so that it can't misplace a tube or lose exposure.

### Only tested
- Requests are read and passed to the right command, and the replies are right, including the errors and `seconds_left`. Only its own COLLECT calls for a tray.
- A faultless STORE is accepted and queued, a finished list makes room for a new one, and the limits on lines, connections, lists and tubes hold.
- The robot finds all the wanted tubes and keeps its order of work. It refuses no pick that could be made, and names the right tube when it does refuse.
- Every list ends, and at the right stage. The first list to want a new STORE's tubes gets them all if it asks for them all.
- Each door is open for the whole time that something is passing through it.
- The freezer's clock keeps its speed in real time, for speeds up to 250.
- Confirmed requests survive a crash, a power failure or a bad disk. A tray keeps its time however the server is stopped, and earlier releases' data still opens.

## The code
Each name here is a module in src/.

- **tubes**, **racks**, **deliveries**, **intakes** and **machine** are the physical freezer, with its numbers in **physics** and its made-up tubes in **stock**.
- **pacer** runs the clock, and **scheduler** has the robot's order of work. **trip_job**, **delivery_job** and **intake_job** start and finish the three kinds of job, and **planner** decides what a trip can afford.
- **state** and **lists** are what's saved, and **audit** checks each change to it.
- **validity** and **promises** are what's proved of each State and each change, and never run. **bugs** stops a change whose assumptions are false.
- **talk**, **protocol**, **commands**, **reports** and **rejection** serve callers.

`stet prove` checks the proofs, and `stet test --scripts` runs the tests. Besides each module's own, these are the main ones:

- src/inspector.tests checks the freezer every second against generated callers, and src/model.tests compares the robot's work with a plain model.
- src/fragile.tests, src/holding.tests and src/storing.tests follow worn tubes, held trays and tubes that come in. The helpers that they share are in src/helpers.tests.
- src/main.tests runs the whole server through simulated races, crashes and bad disks.
- The scripts in test/ run the built server at its limits, stop it by real signals, and check exit codes 0 to 3.
