# Reviews

## 2027-01-09, after "Swap two slots in one step"
One small bug was found, in the page. None was found in swaps, offers, plans or approvals.

### Bug: a blade whose serial number has a `.` by itself after a `/` can't be opened
- **Input.** Under **Blades**, register `FB-1/.` at 100 g, and click its serial number, in the list or in a slot's panel. `A/./B` and `A/../B` do the same in the list. `A/B`, `A/`, `A//B`, `A.` and `A..B` all work.
- **Right answer.** The blade's screen opens, since NOTES.md allows the marks `- . / _` anywhere after the first character, and the form took it.
- **What happened.** The link has no address, and the page panics on the click with "this link has data that doesn't fit in its address, such as an empty part of its path". Only a blade's screen can reweigh it, pass it or strike it off, so the mistyped blade stays in stock as a spare. Typing the address `/blades/FB-1%2F.` by hand does open it.

### For the owner to decide
Each of these was seen. README.md or NOTES.md allows the first five.
1. A pasted line that's only `4512,30` registers blade 4512, of 30 g, with no warning.
2. "Pair up from stock" can use up a damaged blade's only replacement, with no warning. With damaged A (100 g) opposite C (100), B (100.5) waiting for a partner, and S (100.2) as the only spare, the plan gives S to B. A's slot is then offered nothing.
3. A technician who's made an engineer can approve a rotor that they built.
4. An admin can invite a second engineer called "eve", and the history shows only names.
5. After 1,800 of the longest reports on one blade, passing it and striking it off are both refused as too large, and nothing else clears them. Those 2 MB of reports also took the data folder to 1.4 GB, which README.md doesn't mention. Anyone on the team can do this, though hardly by accident.
6. The swap dialog forecasts the imbalance for a swap that will be refused for tolerance. It only says so once they confirm.
7. The form for one blade saves `4.51E+03` as 4510 g, and in an English browser `4,512` as 4512 g. A pasted list refuses both, as figures that may have been rounded or misread.

### What was tried
- **The built server, against a model written for this review.** 700 random rotors of 2 to 10 slots, with many ties and tolerances down to 0, had about 1,500 swaps, 2,100 offers and 2,000 plans. Each offer and plan was compared with a search of every choice, and all agreed.
- **Races and crashes.** Eight callers swapped the same ten slots of a rotor of 120, while the server was killed four times. About 2,900 swaps were saved, no fewer than were acknowledged, and replaying the history gave the saved layout. A restart with the clock set back kept a blade's history in order, and its damage.
- **Strangers.** A visitor, someone who's waiting, a technician asking for the list of people, calls from another site, and inviting or withdrawing an account that's in use.
- **The page.** Swapping again and again, offline and with late requests, and cancelling or choosing again while a swap was on its way. Replacing the other blade, stripping the rotor and deleting it while the dialog was open. Approving after an unseen swap, reloading with a form half typed, 1,200 random steps, and 120 slots with the longest serial numbers on a phone and on paper.
- **Odd text.** Serial numbers, rotor names, pasted weights and part numbers, weights in a German browser, and filtering by part numbers that look alike.
