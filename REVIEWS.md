# Reviews

## 2027-01-09, of f7721ed

**No bug was found.**

### What was tried, on the built program
- About 60,000 generated plants, in 167,000 runs, against a separate model of the tickets' and NOTES.md's rules. Every row's name, serial number and result, the "Opened" lines, the exit code, the devices' settings and the register agreed. The plants had gaps, extra, wrong and unfitted devices, swapped cables, unmanaged switches, closed ports and repeated addresses, and were run with and without `--look` and `--network`.
- Odd network names and addresses, the largest delay, a delay of 1999 ms, and networks that are silent or absent. Damaged registers are refused, and so are links that lead out of the job's folder.
- During a run: Ctrl-C, TERM, HUP and KILL, a pause of 40 seconds at 21 different moments, a second run, an edited plant.json, a register that's cut short, removed or added to, and a replaced folder. Also a full disk for the report and the log.
- 10,000 devices, as one chain, as one tree, and on 8 and 1,000 networks. A look took at most 2 seconds, and a run 12 to 32.

### For the owner to decide
Each of these was seen, and follows the rules as they're written, but could hurt a user. The worst come first.

1. **Should more gaps hold devices back?** In each of these, a device got another's address, which can't be taken back without a reset. `--look` first would show the serial numbers. README.md didn't warn plainly of the first three, and NOTES.md still doesn't give the first two.
   - *A daisy chain of mixed types.* Draw drive 1, sensor 2, drive 3 and sensor 4 in a row, all with two ports, and leave out the first two. Drive 3 gets drive 1's address, and sensor 4 gets sensor 2's, since each chain of one type still has a length of 1. It exits with 1, and calls the wrong two missing or not reached.
   - *A chain whose first device has three ports.* Draw four drives in a row, give only the first one three ports, and leave out the third. The chain isn't counted, and the fourth gets the third's address.
   - *A chain that's fed from its far end.* Draw three drives, the last with `"uplink": 2`, and plug the computer into port 1 of the last. It gets the first one's address, though the next drive is refused for its uplink in the same run.
   - *A chain of three-port drives* without its first one shifts all the rest.
   - *A gap that an extra device makes up for* shifts them too, and the wiring "matches".
2. **Should the report say when part of the plant couldn't be heard?** An address that's in use there is given to a second device, with "matches", exit code 0 and no warning. Give a device on filling the address 10.0.2.1, which is drawn for packing's fresh switch, and start with no register. With `--network packing`, the switch gets that address if the other device is behind a closed port (the open question in NOTES.md), or if filling has `"delay_ms": 2000`. In the second case the command knows that filling didn't answer, but the ticket says not to mention it. Without the option, the same happens if filling isn't drawn, and with a device whose uplink is closed, on an unmanaged switch beside the fresh one.
3. **Should a look leave a running line alone?** Take a configured line with an undrawn fresh device behind a port that was closed on purpose. `--look` opens that port, closes the port to the running drive while it looks, and leaves the first port open. It does list that one as opened.
4. **Should an address stay bound after the mistake is mended?** If a run with `--network packing` hears one of packing's addresses on filling, packing's device is refused. After the device on filling is given its right address, it's still refused, with "the address belongs to", until that entry is deleted by hand. Ctrl-C or a kill can likewise leave an address bound to a device that's still fresh.

## 2027-01-09, second review, of 195a92e

**No bug was found.** This review looked where the one above didn't, and that one's questions are still open.

### What was tried, on the built program
- 4,000 generated histories of five runs each, judged by harm rather than by a model. Ports were closed and last devices unplugged between runs, which mixed `--look` and `--network`. About 4,500 runs were stopped by a signal, and 1,200 killed. No address was wrong, no register entry was lost, and no port was saved closed that had been open. The "Opened" and "assigned" lines were exactly what had changed, and a last run on the mended plant always finished the job.
- Registers as an editor or a merge might leave them: repeated keys or entries, nulls, two documents, a byte-order mark and UTF-16. Each was refused, or had its entries obeyed.
- Names with quotes, emoji, joiners and right-to-left text, through a save and a second run. Numbers at and past the limits, and misspelled options.
- Odd folder names, `.`, `..`, a linked folder, links within the job, and a job inside another that's running. A named pipe in place of a job's file is waited on, as by any reader.
- Closed standard streams, an ignored HUP, and low limits on file size and open files. With a limit of 1,024 files, some of 1,100 networks stop and say why, and a second run finishes them.
- Ctrl-C on 30,000 devices, on 500 networks, on a slow network, twice, and just before a pause. TERM while paused.
- Other shapes: a switch with 2,000 ports, one fresh device among 10,000 configured ones, and 10,000 that are all refused or held back. Each took under 8 seconds. With a delay of 20 ms, 20 networks took as long as one, and 200 three times as long.

### For the owner to decide
Each of these was seen, and follows the rules as they're written, but could hurt a user. The worst come first.

1. **Should marking a device as not fitted switch off the count of another chain?** Draw a three-port drive, with a sensor on port 3 and three two-port drives in a row on port 2. Leave out the sensor and the first of the three. The other two read `held back: chain of 2, not 3`, as they should. Now mark just the sensor with `"fitted": false`, as README.md advises, and both get their neighbors' addresses. Without the sensor, the chain starts at the three-port drive, and so isn't counted. This is the earlier "chain whose first device has three ports", reached from a drawing that was safe.
2. **Should a run warn that the drawing has changed under it?** Start a run with `"delay_ms": 50`, and correct a drawn address from 10.0.0.12 to 10.0.0.22 before that device's turn. It gets 10.0.0.12, and the run ends with "matches" and exit code 0. The next run reads `wrong address`, and the device needs a reset. NOTES.md gives this rule, but README.md only says that the edit is kept.
3. **Should a run that can't save plant.json say that the register has changed?** Start a run with two drives' cables swapped on a switch, and mend that in plant.json while it runs. It exits with 3, saying only that the new settings aren't saved. Both drives are still fresh and now rightly wired, but each later run refuses both with "the address belongs to" the other, until their entries are deleted by hand. This is another way to reach question 4 above.
4. **Should README.md say not to draw an unmanaged switch?** Draw one as a `switch` with an address, and with just one managed switch behind it. The managed one gets the unmanaged one's address, and is itself reported as missing.
5. **Should a second `--network` be refused?** `--network filling --network packing` works on packing alone, and exits with 0. Only the report shows that filling was left out, and a script that goes by the exit code would take both as done.
