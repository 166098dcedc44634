# Notes

## Open questions about the spec
None.

## Rules that must always hold
1. A device gets an address only when it's the one unconfigured device in sight, and it's of the type that I drew. A quiet device still counts as in sight.
2. No address is ever given to two serial numbers, whether on another network, in a later run or after a crash.
3. The command never closes a port that carries its own connection.
4. A device gets the address that I drew for the place where it's plugged in, and one that already has an address keeps it.
5. The report says that the wiring matches my drawing only if it does, leaving out what I marked as not fitted.
6. When the command ends, the ports of the networks that it worked on are open again, or it tells me that they may not be.
7. Trouble on one network doesn't stop the others.
8. A fresh device whose cable comes in on another port than I drew gets no address.
9. No port is ever closed on a network that has no unconfigured device in sight. That's judged for each network, once in a run, with all its ports open. Any other network that's worked on may be interrupted for the whole run.
10. If a run opens a port that was closed on a configured device, and the network answers its survey, the report tells me.
11. Looking gives no address, and leaves the register as it was.
12. After a look, a run on the same files, with the same `--network` if any, names exactly the devices that were ready, unless one of the two stops.
13. No device gets an address in a counted chain of the wrong length, wherever the count starts, or behind a device that's refused or held back.
14. With `--network`, no port is opened or closed, and no device gets an address, on any other network.
15. With `--network`, I never get a report without being told of each other drawn network that didn't answer.

## Other rules

### Addresses
- The factory address is 192.168.1.250. A drawn address has to be an IPv4 address for one device, other than that.
- An address that's found on a device is bound to it in the register, even if the drawing has it elsewhere. One that's given out is bound just before it's sent, so after a run that stopped, it may be bound to a device that's still fresh. A device that's refused or held back stays out of the register.
- The command never frees an address itself. After a factory reset, delete its entry by hand, which takes effect only in the next run.

### The comparison
- A network is a tree, so rings can't be drawn or simulated.
- The reasons for leaving a device fresh come in this order: "wrong type", "wrong uplink", "the address belongs to", the chain's length, and "held back by". The last names the first device from the computer that's neither assigned nor already configured. A configured device behind that one is judged as it would be anywhere.
- The comparison goes on past any device that can be told apart. Behind an undrawn one, PLACE has that device's serial number. It also goes on past a two-port device whose cables are swapped, and reports the swap as a difference. A drawn device is "not reached" only behind a missing, silent or shared place, or on a network that stops.
- A chain is a longest series of devices of one type, perhaps just one, each on the only onward cable of the one before. Its real and drawn lengths are both counted from the place where the count starts. Whether a device is fresh, configured or refused makes no difference to that place or to the count, and a silent or shared place ends it. A device in two wrong chains shows the lengths of the one that starts nearer the computer.
- A device that moves up past one that isn't fitted keeps its own uplink. The drawing still has to be a tree as it's written, so nothing else can be drawn on the unfitted one's place.
- A device that's alone behind an unmanaged switch counts as plugged in directly.
- A device whose own uplink is closed can't hear any request, so the command can't open that port. Its place is reported as a cable on which nothing answers.
- The "Opened" lines list each port once, by serial number as text and then by port number, whether or not the device is drawn or the port has a cable. They're printed however the network stops, once it has answered the request to open its ports. They change neither the verdict nor the exit code.
- Every number in the report is written without separators.

### The options
- A look judges by register.json and the addresses that it finds. It refuses a damaged register as a run does, but doesn't find out whether the register could be saved.
- With `--network`, each other drawn network is asked once, and waited for 2 seconds, before any work on the named one. So the warnings are given however the run ends, and a network that Ctrl-C keeps from being asked gets one too. A repeated `--network` is refused before the job's folder is opened, even with the same name. A name that isn't drawn is refused after drawing.json and plant.json have been checked, and before the register is read or created.
- `--look` and `--verbose` may be repeated.

### When a run stops
- A request that gets no answer in 2 seconds stops its network. Nothing more is sent there, not even to open the ports, since the request may still arrive. Time for which the command itself is held up, as by Ctrl-Z or a pager, doesn't count. No request outlives its run, as the simulator is part of the command, but real devices would need a pause before the next run.
- A network also stops if a place no longer holds just the fresh device that was seen there, when its turn comes to be named.
- On a network that stops, a fresh device that wasn't named, refused or held back by then is "not reached". None is held back or ready until the whole network has been seen.
- A run goes by plant.json as it was when the run began, and saves it only if there are new settings. One that's killed, or finds the file changed or removed, or can't save it, leaves the file as it is, but what it added to the register stays. Its message mentions the register only if a device really got an address, and a run that's killed says nothing.
- A second run on the same folder is refused while the first is at work.

### The simulated devices
- A fresh device takes requests by serial number once it has been heard alone. If it's told to keep quiet, that lasts until all ports are opened, and is never saved.
