# Notes

## Open questions about the spec
- **Should a run stop closing ports as soon as it has named a network's last fresh device?** Today it doesn't. Rule 9 is judged once, before the walk, so a network with even one fresh device is interrupted throughout. The alternative is to look again before each port is closed, which takes a request each time.

## Rules that must always hold
1. A device gets an address only when it's the one unconfigured device in sight, and it's of the type that I drew.
2. No address is ever given to two serial numbers, whether on another network, in a later run or after a crash.
3. The command never closes a port that carries its own connection.
4. A device gets the address that I drew for the place where it's plugged in, and one that already has an address keeps it.
5. The report says that the wiring matches my drawing only if it does.
6. When the command ends, the ports are open again, or it tells me that they may not be.
7. Trouble on one network doesn't stop the others.
8. A fresh device whose cable comes in on another port than I drew gets no address.
9. No port is ever closed on a network that has no unconfigured device in sight. That's judged for each network, once in a run, with all its ports open.
10. If a run opens a port that was closed on a configured device, and the network answers its survey, the report tells me.

## Other rules
- A replacement doesn't take over an address, and separate networks don't share one.
- Addresses are given out while part of the plant can't be heard. One that somebody else set there isn't known to the register.
- "Matches" covers only the drawn networks, and only devices that can answer.
- A device that's missing from the middle of a chain of one type isn't noticed in time, so those behind it get their neighbors' addresses. README.md says how to recover.
- The factory address is 192.168.1.250. A drawn address has to be an IPv4 address for one device, other than that.
- A network is a tree. Rings can't be drawn or simulated.
- The command only goes on past a device of the drawn type that now has the drawn address, and shares it with no other serial number. What's drawn behind any other device is "not reached".
- A fresh device with the wrong uplink stays out of the register. "Wrong type" is reported before "wrong uplink", and that before "the address belongs to".
- A chain that's fed from its far end is only noticed by its uplink. If its last device is drawn the other way round from its first, that device looks right in the first one's place, and gets its address.
- A daisy chain goes on past a two-port device whose cables are swapped, if it already has its address. The swap is reported as a difference.
- An unmanaged switch with just one device behind it can't be noticed, and that device counts as plugged in directly.
- An address that's found on a device is bound to it in the register, even if the drawing has it elsewhere. To free it after a factory reset, delete its entry by hand. That only takes effect in the next run, if one is already at work.
- An address is bound to a device just before it's sent. So after a run that stopped, it may be bound to a device that's still fresh, and reported as "not reached".
- A request that gets no answer in 2 seconds stops its network. Nothing more is sent there, not even to open the ports, since the request may still arrive. No request outlives its run, as the simulator is part of the command. Real devices would need a pause before the next run.
- The "Opened" lines list each port once, by serial number as text and then by port number, whether or not the device is drawn or the port has a cable. They're printed however the network stops, once it has answered the request to open its ports. They change neither the verdict nor the exit code.
- Only the drawing's networks are looked at.
- A device whose own uplink port is closed can't hear any request, so the command can't open that port, or learn of that device or what's behind it. Its place is reported as a cable on which nothing answers. If it shares an unmanaged switch with a device that does answer, it isn't noticed at all.
- Time for which the command itself is held up, as by Ctrl-Z or a pager that stops reading `--verbose`, doesn't count toward those 2 seconds. The run just waits.
- A second run on the same folder is refused while the first is at work.
- A run goes by drawing.json and plant.json as they were when it began. If it has new settings to save, and plant.json has been changed or removed meanwhile, it leaves that file alone and exits with 3, with a message in place of the report.
- A run that's killed, or can't save plant.json, leaves the simulated plant as it was, but what it added to the register stays.
