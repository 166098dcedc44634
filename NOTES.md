# Notes

## Open questions about the spec
- **May a replacement device take over the address of the one that it replaces?** The spec says that no address is *ever* given to two serial numbers, so it may not, even in a later run. The integrator has to draw a new address, or delete the old entry from the register by hand.
- **May two separate networks use the same address?** By the same sentence they may not, so a drawing that repeats an address is refused.

## Rules that must always hold
1. A device gets an address only when it's the one unconfigured device in sight, and it's of the type that I drew.
2. No address is ever given to two serial numbers, whether on another network, in a later run or after a crash.
3. The command never closes a port that carries its own connection.
4. A device gets the address that I drew for the place where it's plugged in, and one that already has an address keeps it.
5. The report says that the wiring matches my drawing only if it does.
6. When the command ends, the ports are open again, or it tells me that they may not be.
7. Trouble on one network doesn't stop the others.
