# Reviews

## 2027-01-09, of f7721ed

**No bug was found.**

### What was tried, on the built program
- About 60,000 generated plants, in 167,000 runs, against a separate model of the tickets' and NOTES.md's rules. Every row's name, serial number and result, the "Opened" lines, the exit code, the devices' settings and the register agreed. The plants had gaps, extra, wrong and unfitted devices, swapped cables, unmanaged switches, closed ports and repeated addresses, and were run with and without `--look` and `--network`.
- Odd network names and addresses, the largest delay, a delay of 1999 ms, and networks that are silent or absent. Damaged registers are refused, and so are links that lead out of the job's folder.
- During a run: Ctrl-C, TERM, HUP and KILL, a pause of 40 seconds at 21 different moments, a second run, an edited plant.json, a register that's cut short, removed or added to, and a replaced folder. Also a full disk for the report and the log.
- 10,000 devices, as one chain, as one tree, and on 8 and 1,000 networks. A look took at most 2 seconds, and a run 12 to 32.

### For the owner to decide
Each of these was seen, and follows the rules as they're written, but could hurt a user. The worst come first.

1. **Should more gaps hold devices back?** In each of these, a device got another's address, which can't be taken back without a reset. `--look` first would show the serial numbers. README.md didn't warn plainly of the first three, and NOTES.md still doesn't give the first two.
   - *A daisy chain of mixed types.* Draw drive 1, sensor 2, drive 3 and sensor 4 in a row, all with two ports, and leave out the first two. Drive 3 gets drive 1's address, and sensor 4 gets sensor 2's, since each chain of one type still has a length of 1. It exits with 1, and calls the wrong two missing or not reached.
   - *A chain whose first device has three ports.* Draw four drives in a row, give only the first one three ports, and leave out the third. The chain isn't counted, and the fourth gets the third's address.
   - *A chain that's fed from its far end.* Draw three drives, the last with `"uplink": 2`, and plug the computer into port 1 of the last. It gets the first one's address, though the next drive is refused for its uplink in the same run.
   - *A chain of three-port drives* without its first one shifts all the rest.
   - *A gap that an extra device makes up for* shifts them too, and the wiring "matches".
2. **Should the report say when part of the plant couldn't be heard?** An address that's in use there is given to a second device, with "matches", exit code 0 and no warning. Give a device on filling the address 10.0.2.1, which is drawn for packing's fresh switch, and start with no register. With `--network packing`, the switch gets that address if the other device is behind a closed port (the open question in NOTES.md), or if filling has `"delay_ms": 2000`. In the second case the command knows that filling didn't answer, but the ticket says not to mention it. Without the option, the same happens if filling isn't drawn, and with a device whose uplink is closed, on an unmanaged switch beside the fresh one.
3. **Should a look leave a running line alone?** Take a configured line with an undrawn fresh device behind a port that was closed on purpose. `--look` opens that port, closes the port to the running drive while it looks, and leaves the first port open. It does list that one as opened.
4. **Should an address stay bound after the mistake is mended?** If a run with `--network packing` hears one of packing's addresses on filling, packing's device is refused. After the device on filling is given its right address, it's still refused, with "the address belongs to", until that entry is deleted by hand. Ctrl-C or a kill can likewise leave an address bound to a device that's still fresh.
