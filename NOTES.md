# Notes

## Open questions about the spec
- **Can a rack be stuck for good?** Yes. Exposure only grows, so once one tube can't afford the shortest trip, nothing in its rack can be fetched. The spec gives no override, so there is none.
- **Does the allowance cover the hatch too?** The spec only speaks of pulling racks. We assume so: a tube is only picked if it can also afford to wait at the hatch for the whole time and go back.
- **What becomes of an uncollected tray?** It's shelved in the vault as one more rack, and a new list can ask for its tubes. Putting each tube back in its old slot would warm all of its old neighbors again.
- **Do tubes ever come in?** The spec only fetches them. A new freezer is stocked once, and a collected tube never returns.
- **Who may collect a tray?** The spec has no accounts, so anyone who knows the list's name may, and the server only listens on this machine.

## Rules that must always hold
1. A rack isn't pulled if the trip would put any tube in it over its allowance, and nothing else puts a tube over it either.
2. Every tube is in exactly one position, and no two tubes share one.
3. The vault door and the outer hatch are never open together.
4. A tube's exposure counts every second that it has spent out of the vault, and never goes down, even after a crash.
5. A rack gets its full time to recover before it's pulled again.
6. My tray holds only tubes that I asked for. If I come for it in time I get it, and otherwise it goes back to the cold.
7. A list that was accepted isn't lost, and each of its tubes ends up picked or refused with a reason.
