# Notes

## Open questions about the spec
- **May a ranger's own routine report push out an urgent one that the vehicle is only carrying?**
  It does, once no routine carried report is left to drop. The carried report is still safe with its
  author, and the new one would otherwise exist nowhere.
- **What if a vehicle's own reports fill its storage?** A new report is refused, since an author may
  not drop one. The daemon has to tell the ranger.
- **Can vehicles be trusted?** They are. Receipts aren't signed, so the daemon's radio has to keep
  strangers out: a forged receipt would clear a report that never reached base.

## Rules that must always hold
1. The copy allowances for a report never add up to more than it began with, even if a transfer
   breaks, or a message is lost, late or repeated.
2. My own report stays in my vehicle until a receipt for it arrives.
3. There's a receipt only for a report that reached base, and a vehicle never forgets a receipt.
4. When space runs out, routine carried reports are dropped before urgent ones. Nothing is dropped
   while there's room, or for a report that's then refused.
5. A vehicle never holds more than fits in its storage.
6. Urgent reports are offered before routine ones, and base is offered everything that it lacks.
