# Robotic sample freezer

A TCP server that plays a biobank's automated freezer. You submit a list of barcodes, poll its progress, and collect a tray at the hatch, where you can also hand in new tubes and borrowed ones. Fetching a tube warms every other tube in its rack, so the freezer shares trips between lists, rests racks between trips, and refuses a pick that would put any tube over its lifetime allowance.

## Running it

    stet build
    tmp/main --port 7000 --speed 10

| Option | |
|-|-|
| `--port N` | Where to listen, on 127.0.0.1. There's no sign-in. |
| `--data DIR` | Where the freezer is saved (`data`). |
| `--racks N` | How many racks a new freezer is stocked with, up to 1,000 (20). |
| `--speed N` | How many times faster than real time it runs, up to 1,000 if the disk keeps up (1). |

Allow it 512 MB, since it keeps everything in memory. With all 200,000 tubes and 10,000 long lists it uses about 230 MB, or 260 MB if each tube was stored by itself. If memory runs short, a PICK or a STORE gets `ERR down` and the freezer's clock may stop. With far too little memory, the clock can run on while nobody is answered, so a tray can be missed.

Stop it with SIGTERM or Ctrl-C. The freezer's clock stands still from then until the next start, so a tray at the hatch keeps its time. The server takes up to 4 seconds to answer requests that have begun to arrive.

Don't move or replace the data of a running server, which can lose a confirmed request. Take care when you copy it, too. A log that's cut short gives exit code 4 if the server had stopped cleanly. After a kill, the server still starts from it, so a bad copy can lose the latest lists and exposure. Data from before there was HOLD or STORE still opens, but keep a copy if you may want to go back, since those releases may refuse what this one saves.

Then connect, as with `nc 127.0.0.1 7000`. Your lines are marked with `>`. At this speed, the tray reaches the hatch after about 2 seconds and waits for 12.

    > PICK study-7 TB000101 TB000102 TB001096
    OK 4
    list=study-7 stage=gathering waiting=3 picked=0 refused=0
    tube=TB000101 outcome=waiting
    tube=TB000102 outcome=waiting
    tube=TB001096 outcome=waiting
    > STATUS study-7
    OK 4
    list=study-7 stage=at_hatch seconds_left=102 waiting=0 picked=2 refused=1
    tube=TB000101 outcome=picked
    tube=TB000102 outcome=picked
    tube=TB001096 outcome=refused protects=TB001096
    > COLLECT study-7
    OK 4
    list=study-7 stage=handing_over waiting=0 picked=2 refused=1
    tube=TB000101 outcome=picked
    tube=TB000102 outcome=picked
    tube=TB001096 outcome=refused protects=TB001096
    > TUBE TB000103
    OK 1
    tube=TB000103 exposure=280 allowance=20000 place=vault rack=rack-1 slot=A3

TB000101 is now on loan. When you bring it back, say how much it gained while it was away. Here a new tube comes in with it.

    > TUBE TB000101
    OK 1
    tube=TB000101 exposure=1520 allowance=200000 place=collected
    > STORE back-7 TB000101+900 N1:50000+0
    OK 3
    list=back-7 stage=queued tray=tray-2 tubes=2
    tube=TB000101 slot=A1
    tube=N1 slot=A2
    > STATUS back-7
    OK 3
    list=back-7 stage=stored tray=tray-2 tubes=2
    tube=TB000101 slot=A1
    tube=N1 slot=A2
    > TUBE TB000101
    OK 1
    tube=TB000101 exposure=2820 allowance=200000 place=vault rack=tray-2 slot=A1

## The freezer
Exposure is in degree-seconds above the vault's −80 °C. Times are on the freezer's own clock.

| | Takes | Adds to each tube |
|-|-|-|
| A rack's trip to the robot's bench | 5 s out, 2 s for each pick, 5 s back | 20 a second |
| A rack's recovery in the vault | 120 s | nothing |
| A tray's way to the hatch, or back | 5 s | 20 a second |
| A tray's wait at the hatch | up to 120 s, or up to 30 s, and 60 s more if it's held | 60 a second |
| Opening the outer hatch to hand a tray over | 5 s | nothing |
| Loading a STORE's tray through the open hatch | 5 s | 60 a second |
| That tray's way to the vault | 5 s | 20 a second |

**You may have only 30 seconds to collect your tray.** That happens when any tube on it has less than 7,400 of its allowance left as the tray leaves the vault. Otherwise you have 120. Once the tray is at the hatch, STATUS counts down from its wait in `seconds_left`.

**If you're running late, send HOLD, and read its `seconds_left`.** While your tray is at the hatch, HOLD adds 60 seconds to either wait, once. But it adds nothing if a tube couldn't afford them all, which is when it had less than 11,000 left as the tray left the vault for the full wait, or less than 5,600 for the short one.

A missed tray costs each of its tubes 7,400 after the full wait and 2,000 after the short one, including the way out and back, and 3,600 more if it was held. A tube is only picked if it can afford its trip and then 2,000. Missing a tray can still leave a tube too little for another trip, and then nothing on that tray can be fetched again.

**Store a worn tube by itself.** A tube is taken in if it has 2,600 left, plus 40 for each entry in its STORE. That's 2,640 for one tube and 6,440 for 96, and pays for the way in, one trip for the whole tray and a short wait. So if the first list to want those tubes asks for them all, it gets them all. But a STORE's tray becomes one rack, and every trip warms all of it. So fetching just some of its neighbors can use up a worn tube, which then locks in the rest of its tray for good.

**Ask for a worn tube by itself too.** A missed tray becomes one rack as well, so a worn tube on it can lock healthy ones in with it.

The racks are `rack-1`, `rack-2` and so on, with 96 slots from A1 to H12. A stocked tube's barcode is `TB`, four digits for the rack and two for the slot that it started in. Allowances are 200,000, 50,000 and 20,000 in turn. The last tube of every tenth rack is worn, with only 600 left, so try those racks to see refusals.

## The protocol
A request is one line of ASCII words. The reply is `OK n` and then n lines of `key=value` fields, or one `ERR` line.

| Request | Reply |
|-|-|
| `PICK list barcode…` | Submits 1 to 96 tubes, under a name of up to 64 of `a-z`, `0-9` and `-`. Replies as STATUS does. |
| `STORE list entry…` | Hands in 1 to 96 tubes, under a name as for PICK. Replies as STATUS does. |
| `STATUS list` | The list's stage. For a PICK, each tube's outcome: `waiting`, `picked`, or `refused` with the tube that this `protects`. For a STORE, its tray and each tube's slot. |
| `COLLECT list` | Claims the tray at the hatch. It's handed over as soon as the hatch can open. Replies as STATUS does. |
| `HOLD list` | Adds 60 seconds to the tray's wait while it's `at_hatch`, if its tubes can afford that. It changes nothing if it's sent again, or once the list is `handing_over` or `collected`. Replies as STATUS does. |
| `TUBE barcode` | Its lifetime exposure, its allowance and its place: `vault`, `robot`, `hatch` or `collected`. |
| `RACK name` | A rack or a tray, how many more seconds it's `recovering`, and its tubes. |
| `FREEZER` | Both doors, what's out of the vault, and how many racks and unfinished lists there are. |

A PICK goes through `gathering`, `ready`, `delivering` and `at_hatch`. Then it's `handing_over` and `collected`, or if nobody comes, `returning` and `returned`. If nothing could be picked, it ends as `refused`. A tube that a trip by itself couldn't fetch is refused as soon as the robot turns to its rack.

A STORE's entry is `BARCODE:ALLOWANCE+EXPOSURE` for a new tube, or `BARCODE+EXPOSURE` for a collected one that's coming back, whose figure is added to its record. A barcode is up to 16 of `A-Z` and `0-9`, and a number is one to nine digits.

**Check a list before you send it.** A STORE can't be corrected, and no list can be canceled.

**Give each return a new name.** A second return can't be told from a late resend of the first. So once a STORE is `stored`, sending it again gets `ERR exists`, and changes nothing, while any of its tubes is at `place=collected`. After that error, STATUS shows that the earlier STORE went in.

A STORE goes through `queued`, `loading`, `shelving` and `stored`. It's queued until the robot is free, the hatch is shut and no tray is out, and its tubes only go on record as loading starts. It goes ahead of picks, but they get a turn between two STOREs. Its tubes can be picked once the tray has recovered.

| Error | Meaning |
|-|-|
| `args`, `bad WORD` | There are too few or too many words, or this one is malformed. |
| `missing NAME` | There's no such tube, rack or list. |
| `exists LIST` | A different list has that name, or this STORE is already `stored` and one of its tubes is now `collected`. |
| `repeated BARCODE`, `reserved BARCODE`, `gone BARCODE` | The tube is named twice, is on another unfinished list, or has been collected. |
| `present BARCODE`, `spent BARCODE` | The tube to be stored is already in the freezer, or, counting your figure, has less than 2,600 left plus 40 for each entry in the STORE. |
| `away LIST` | Its tray isn't at the hatch, or it's a STORE. |
| `full` | There are 10,000 unfinished lists, or the new tubes would make more than 200,000, counting collected and queued ones. |
| `down` | The request may not have been saved. It's safe to send the same PICK, STORE, COLLECT or HOLD again, as it is if no reply comes, for as long as its list is among the 10,000 that are remembered. |
| `unknown`, `long`, `crowded` | The line isn't a command or is over 4,096 bytes, or there are too many connections. The connection is closed. |

## How sure it is
**Proved, of tubes and racks:**
- No tube is ever over its allowance. A rack is only pulled if every tube in it can afford the whole trip. A tray only leaves the vault, or is held, if its tubes can afford the whole of its wait and the way back.
- Every tube is in exactly one position, no two share one, and none is lost. No tube is reserved by two lists.
- The vault door and the outer hatch are never open together.
- Each second that a tube is out adds exactly that second's warmth to it. Only that and a STORE's figure change its exposure, and nothing changes its allowance.
- A rack or a tray that comes back stays in the vault for 120 seconds, unless it has been emptied. The freezer doesn't count as idle meanwhile.
- None of the freezer's own checks can fail as a second passes, which would stop its clock for good.

**Proved, of lists:**
- A new PICK of free tubes is accepted if there's room, and is saved with just those tubes. Its tray goes to the hatch with those that were picked and no others.
- A list isn't forgotten before it has finished. Until then, a tube that's picked or refused stays so, and the list keeps gathering while any is waiting.
- If a wanted tube can safely be fetched by itself, the plan for its rack has a trip. That trip takes only wanted tubes, leaves out none that would still fit, and takes them all if one trip can afford that. Finding all the wanted tubes is only tested.
- Of the picks that the robot finds as it turns to a rack, none is left waiting if a trip by itself couldn't afford it. That no other pick is ever refused is only tested.
- A list's picks from a rack are sorted with the least allowance left first, and none is dropped. The oldest ready tray is chosen for the hatch, and the oldest queued STORE for loading. That the robot follows these choices is only tested.
- A STORE is saved with just the entries that were sent. Sending it again changes nothing while its list is remembered. It's then refused just when that list is stored and one of its tubes is collected, so no STORE is accepted as stored while that's so.
- A new STORE is only accepted if each of its tubes can afford the way in, one trip for the whole tray and a short wait. That the first list to ask for them all then gets them all is only tested.
- A queued STORE has no faulty entry, except that it may only afford a trip for one, as earlier releases allowed. Its tubes go on record just once, as its tray is loaded. A new tube gets the caller's figures, and one that comes back gains just the caller's figure. Nothing else changes a collected tube's record. That a faultless STORE is accepted, and that an accepted one joins the queue, are only tested.
- Ten seconds after loading starts, the list is stored, and its tray is in the vault with just its tubes, in its order. No other rack or tray is out meanwhile. Any one of those tubes can then afford a trip by itself and a short wait, but fetching it may leave the others too little.

**Proved, of the hatch:**
- A tray's wait is 120 seconds if all of its tubes have 7,400 left as it leaves the vault, and otherwise 30. The tray gets all of that wait unless it's claimed first, and only HOLD changes it.
- A HOLD is accepted if its list's tray is at the hatch or has been collected, and otherwise isn't.
- HOLD adds 60 seconds if that tray is at the hatch, hasn't been held or claimed, and has no tube that can't afford them. Otherwise it changes nothing. So it never shortens a wait, and a tray gains 60 seconds at most.
- A COLLECT for a tray that's at the hatch is accepted, and claims it. A claimed tray never starts back to the vault. It only leaves through the open hatch, and its list and its tubes are then recorded as collected.
- Only the tubes of a claimed tray are ever recorded as collected. That nothing but its own COLLECT claims a tray is only tested.

**Where the proofs stop:**
- They're about the saved state. Reading a request, passing it to the right command, and writing the reply are only tested. That includes which error you get, and the `seconds_left` that you're shown.
- They count seconds on the freezer's clock, and not real ones. None says that the robot gets round to a list.
- They start from a new freezer, and show that each change keeps it valid (src/validity.stet). Nothing checks all of that for data that's read from disk.
- They take the store's word that it saves, finds and reads back rows as it says. A full disk or full memory can still refuse a request or stop the clock.
- The proof that no check fails leaves out the store's own panics, and the compiler's guards, such as the one on the clock's overflow.
- They take the machine's word for when a door is open. That the vault door is open for the whole of each passage, and the hatch for the whole of loading or handing over, is only tested.

**Also checked at run time,** in case the data isn't valid: a change isn't saved unless the tubes that it touches are each in one position, with no exposure lost, and no tube is reserved twice. A tray that can't afford its delivery doesn't leave, and one that couldn't be fetched again isn't loaded.

**Also only tested:**
- The limits on lines, connections, lists and tubes.
- The order of trips and picks, how STOREs take turns with them, that refusals don't put off a trip that can start, and which tube a refusal names.
- That every list ends, and at the right stage: `collected` only if its tray was handed over, and `returned` only if it went to the hatch and came back.
- That the clock runs at its speed (up to 250) while there's work to do.
- That confirmed requests survive a crash, a power failure or a bad disk, and that a STORE then carries on from any stage.
- That a tray's wait survives a restart, even if it was held, or was saved by an earlier release.
- That a tray keeps its time however the server is stopped, apart from a second that's already under way.

**The main tests:**
- src/inspector.tests checks the rules every second against generated callers.
- src/model.tests compares the robot's work, second by second, with a plain model.
- src/fragile.tests follows fragile tubes through both waits, over many lists, and picks that can never be made.
- src/holding.tests follows trays that are held, and those that can't be.
- src/storing.tests follows new and borrowed tubes in, and asks for whole trays back.
- test/largest.py runs the built server with 1,000 racks all on order, test/most_tubes.py with 200,000 tubes, and test/crowded.py with too many connections. test/stopping.py stops it by real signals.

## The code
- **tubes**, **racks**, **deliveries**, **intakes** and **machine** are the physical freezer, with its numbers in **physics** and its made-up tubes in **stock**.
- **planner** decides what a trip can afford, **scheduler** gives the robot its jobs, and **pacer** runs the clock.
- **state** and **lists** are what's saved, and **audit** checks each change to it.
- **validity** and **promises** are what's proved of each State and each change, and never run. **bugs** stops a change whose assumptions are false.
- **talk**, **protocol**, **commands**, **reports** and **rejection** serve callers.
