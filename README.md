# Robotic sample freezer

A TCP server that plays a biobank's automated freezer. You submit a list of barcodes, poll its progress, and collect a tray at the hatch. Fetching a tube warms every other tube in its rack, so the freezer shares trips between lists, rests racks between trips, and refuses a pick that would put any tube over its lifetime allowance.

## Running it

    stet build
    tmp/main --port 7000 --speed 10

| Option | |
|-|-|
| `--port N` | Where to listen, on 127.0.0.1. There's no sign-in. |
| `--data DIR` | Where the freezer is saved (`data`). |
| `--racks N` | How many racks a new freezer is stocked with, up to 1,000 (20). |
| `--speed N` | How many times faster than real time it runs, up to 1,000 if the disk keeps up (1). |

Then connect, as with `nc 127.0.0.1 7000`. Your lines are marked with `>`. At this speed, the tray reaches the hatch after about 3 seconds and waits for 12.

    > PICK study-7 TB000101 TB000102 TB001096
    OK 4
    list=study-7 stage=gathering waiting=3 picked=0 refused=0
    tube=TB000101 outcome=waiting
    tube=TB000102 outcome=waiting
    tube=TB001096 outcome=waiting
    > STATUS study-7
    OK 4
    list=study-7 stage=at_hatch seconds_left=102 waiting=0 picked=2 refused=1
    tube=TB000101 outcome=picked
    tube=TB000102 outcome=picked
    tube=TB001096 outcome=refused protects=TB001096
    > COLLECT study-7
    OK 4
    list=study-7 stage=handing_over waiting=0 picked=2 refused=1
    tube=TB000101 outcome=picked
    tube=TB000102 outcome=picked
    tube=TB001096 outcome=refused protects=TB001096
    > TUBE TB000103
    OK 1
    tube=TB000103 exposure=280 allowance=20000 place=vault rack=rack-1 slot=A3

## The freezer
Exposure is in degree-seconds above the vault's −80 °C. Times are on the freezer's own clock.

| | Takes | Adds to each tube |
|-|-|-|
| A rack's trip to the robot's bench | 5 s out, 2 s for each pick, 5 s back | 20 a second |
| A rack's recovery in the vault | 120 s | nothing |
| A tray's way to the hatch, or back | 5 s | 20 a second |
| A tray's wait at the hatch | up to 120 s | 60 a second |
| Opening the outer hatch | 5 s | nothing |

The racks are `rack-1`, `rack-2` and so on, with 96 slots from A1 to H12. A barcode is `TB`, four digits for the rack and two for the slot that it started in. Allowances are 200,000, 50,000 and 20,000 in turn. The last tube of every tenth rack is worn, with only 600 left, so try those racks to see refusals.

## The protocol
A request is one line of ASCII words. The reply is `OK n` and then n lines of `key=value` fields, or one `ERR` line.

| Request | Reply |
|-|-|
| `PICK list barcode…` | Submits 1 to 96 tubes, under a name of up to 64 of `a-z`, `0-9` and `-`. Replies as STATUS does. |
| `STATUS list` | The list's stage, and each tube's outcome: `waiting`, `picked`, or `refused` with the tube that this `protects`. |
| `COLLECT list` | Claims the tray at the hatch. It's handed over as soon as the hatch can open. Replies as STATUS does. |
| `TUBE barcode` | Its lifetime exposure, its allowance and its place: `vault`, `robot`, `hatch` or `collected`. |
| `RACK name` | A rack or a tray, how many more seconds it's `recovering`, and its tubes. |
| `FREEZER` | Both doors, what's out of the vault, and how many racks and unfinished lists there are. |

A list goes through `gathering`, `ready`, `delivering` and `at_hatch`. Then it's `handing_over` and `collected`, or if nobody comes, `returning` and `returned`. If nothing could be picked, it ends as `refused`.

| Error | Meaning |
|-|-|
| `args`, `bad WORD` | There are too few or too many words, or this one is malformed. |
| `missing NAME` | There's no such tube, rack or list. |
| `exists LIST` | A different list has that name. |
| `repeated BARCODE`, `reserved BARCODE`, `gone BARCODE` | The tube is named twice, is on another unfinished list, or has been collected. |
| `away LIST` | Its tray isn't at the hatch. |
| `full` | There are 10,000 unfinished lists. |
| `down` | The request may not have been saved. It's safe to send the same PICK or COLLECT again, as it is if no reply comes. |
| `unknown`, `long`, `crowded` | The line isn't a command or is over 4,096 bytes, or there are too many connections. The connection is closed. |

## How sure it is
**Proved:**
- No tube is ever over its allowance. A rack is only pulled if every tube in it can afford the whole trip.
- The vault door and the outer hatch are never open together.
- Each second that a rack or a tray is out adds exactly that second's warmth to every tube in it.
- A rack or a tray that comes back is marked as recovering for 120 seconds, and no trip starts before a rack's mark has passed. That the mark is kept while it's shelved is only tested.
- Given the picks that are wanted from a rack, the planner finds a trip if any of them could be fetched safely by itself, and picks nothing else. Finding what's wanted is only tested.
- A tray is only handed over once it has been called for, and from then on it never starts back to the vault.

**Checked at run time:**
- After every change, each tube is in exactly one position, no tube is lost, and no exposure has gone down. Otherwise the change isn't saved.
- No tube is reserved by two unfinished lists.
- A tray only leaves the vault if its tubes can afford the longest wait at the hatch.

**Only tested:** the protocol and what it reports, the order of the robot's work, that every list ends, that each tube goes on the right tray, and that confirmed requests survive a crash, a power failure or a bad disk. src/inspector.tests checks the rules every second against generated callers, and test/largest.py runs the built server at full size.

## The code
- **tubes**, **racks**, **deliveries** and **machine** are the physical freezer, with its numbers in **physics** and its made-up tubes in **stock**.
- **planner** decides what a trip can afford, **scheduler** gives the robot its jobs, and **pacer** runs the clock.
- **state** and **lists** are what's saved, and **audit** checks each change to it.
- **talk**, **protocol**, **commands**, **reports** and **rejection** serve callers.
