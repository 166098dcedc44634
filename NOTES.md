# Notes

## Open questions about the spec
None.

## Rules that must always hold
1. A device gets an address only when it's the one unconfigured device in sight, and it's of the type that I drew. A quiet device still counts as in sight.
2. No address is ever given to two serial numbers, whether on another network, in a later run or after a crash.
3. The command never closes a port that carries its own connection.
4. A device gets the address that I drew for the place where it's plugged in, and one that already has an address keeps it.
5. The report says that the wiring matches my drawing only if it does, leaving out what I marked as not fitted.
6. When the command ends, the ports of the networks that it worked on are open again, or it tells me that they may not be.
7. Trouble on one network doesn't stop the others.
8. A fresh device whose cable comes in on another port than I drew gets no address.
9. No port is ever closed on a network that has no unconfigured device in sight. That's judged for each network, once in a run, with all its ports open. Any other network that's worked on may be interrupted for the whole run.
10. If a run opens a port that was closed on a configured device, and the network answers its survey, the report tells me.
11. Looking gives no address, and leaves the register as it was.
12. After a look, a run on the same files, with the same `--network` if any, names exactly the devices that were ready, unless one of the two stops.
13. No device gets an address in a counted chain of the wrong length, wherever the count starts, or behind a device that's refused or held back.
14. With `--network`, no port is opened or closed, and no device gets an address, on any other network.
15. With `--network`, I never get a report without being told of each other drawn network that didn't answer.

## Other rules
- A replacement doesn't take over an address, and separate networks don't share one.
- Addresses are given out while part of the plant can't be heard. One that somebody else set there isn't known to the register. With `--network`, that includes whatever a closed port hides on another network, and there's no warning of that.
- With `--network`, each other drawn network is asked once which addresses are in use there, to keep rule 2. That changes nothing there. Those addresses count as found, so a run records them, and a device on the named network may read "the address belongs to" a device on another. One that doesn't answer adds nothing, and is waited for 2 seconds.
- The warnings for the networks that didn't answer come before the named network is surveyed, so they're given however the run ends. A network that Ctrl-C keeps from being asked gets one too.
- With `--network`, the report's count, last line and exit code cover only that network. A name that isn't exactly a drawn network's is refused after drawing.json and plant.json have been checked, and before the register is read or created. If the option is given more than once, even with the same name, it's refused before the job's folder is looked at. `--look` and `--verbose` may be repeated.
- "Matches" covers only the drawn networks that were worked on, and only devices that can answer.
- A chain is a longest series of devices of one type, perhaps just one, each on the only onward cable of the one before. It's counted where a drawn chain's first place holds a device of its type with one or two ports, even a refused one. The count includes configured devices, and a silent or shared place ends it.
- Where a drawn chain's first place holds a device of its type with more than two ports, whether it's fresh, configured or refused, the chain is taken to start at its next drawn device, and so on. Both lengths are counted from there, and that count doesn't hold back the devices before it.
- A device in two wrong chains shows the lengths of the one that starts nearer the computer.
- A gap among devices with more than two ports, or one that an extra device makes up for, can still shift addresses.
- The factory address is 192.168.1.250. A drawn address has to be an IPv4 address for one device, other than that.
- A network is a tree. Rings can't be drawn or simulated.
- The comparison goes on past any device that can be told apart. Behind an undrawn one, PLACE has that device's serial number. A drawn device is "not reached" only behind a missing, silent or shared place, or on a network that stops.
- A fresh device behind one that's neither assigned nor already configured is "held back by" the first such device from the computer. A configured one there is judged as it would be anywhere.
- A fresh device that's refused or held back stays out of the register. The reasons come in this order: "wrong type", "wrong uplink", "the address belongs to", the chain's length, and "held back by".
- A fresh device takes requests by serial number once it has been heard alone. If it's told to keep quiet, that lasts until all ports are opened, and is never saved.
- A device that's not fitted is compared as if it weren't drawn. The one that's drawn on it moves up to its place, and keeps its own uplink. The drawing still has to be a tree as it's written, so nothing else can be drawn on that place.
- On a network that stops, a fresh device that wasn't named, refused or held back by then is "not reached". None is held back or ready until the whole network has been seen.
- If a place no longer holds just the fresh device that was seen there when its turn comes to be named, that network stops.
- A look judges by register.json and the addresses that it finds, and records none of them. It refuses a damaged register as a run does, but doesn't find out whether the register could be saved.
- A chain that's fed from its far end is only noticed by its uplink. If its last device is drawn the other way round from its first, that device looks right in the first one's place, and gets its address.
- A daisy chain goes on past a two-port device whose cables are swapped, and the swap is reported as a difference. Fresh devices behind it are named only if it's already configured.
- An unmanaged switch with just one device behind it can't be noticed, and that device counts as plugged in directly.
- An address that's found on a device is bound to it in the register, even if the drawing has it elsewhere. To free it after a factory reset, delete its entry by hand. That only takes effect in the next run, if one is already at work.
- An address is bound to a device just before it's sent. So after a run that stopped, it may be bound to a device that's still fresh, and reported as "not reached".
- A request that gets no answer in 2 seconds stops its network. Nothing more is sent there, not even to open the ports, since the request may still arrive. No request outlives its run, as the simulator is part of the command. Real devices would need a pause before the next run.
- The "Opened" lines list each port once, by serial number as text and then by port number, whether or not the device is drawn or the port has a cable. They're printed however the network stops, once it has answered the request to open its ports. They change neither the verdict nor the exit code.
- Every number in the report is written without separators.
- Only the drawing's networks are looked at.
- A device whose own uplink port is closed can't hear any request, so the command can't open that port, or learn of that device or what's behind it. Its place is reported as a cable on which nothing answers. If it shares an unmanaged switch with a device that does answer, it isn't noticed at all.
- Time for which the command itself is held up, as by Ctrl-Z or a pager that stops reading `--verbose`, doesn't count toward those 2 seconds. The run just waits.
- A second run on the same folder is refused while the first is at work.
- A run goes by drawing.json and plant.json as they were when it began. If it has new settings to save, and plant.json has been changed or removed meanwhile, it leaves that file alone and exits with 3, with a message in place of the report.
- A run that's killed, or can't save plant.json, leaves the simulated plant as it was, but what it added to the register stays. The command never frees an address itself.
- If a run has given an address and then can't save plant.json, for whatever reason, its message goes on to say that register.json still binds those addresses, and how to free one. An address counts as given once a device has it. A look, or a run that gave none, doesn't say that, and one that's killed says nothing.
