# Reviews

## 2027-01-09, after "Swap two slots in one step"
One small bug was found, in the page. None was found in swaps, offers, plans or approvals.

### Bug: a blade whose serial number has a `.` by itself after a `/` can't be opened
- **Input.** Under **Blades**, register `FB-1/.` at 100 g, and click its serial number, in the list or in a slot's panel. `A/./B` and `A/../B` do the same in the list. `A/B`, `A/`, `A//B`, `A.` and `A..B` all work.
- **Right answer.** The blade's screen opens, since NOTES.md allows the marks `- . / _` anywhere after the first character, and the form took it.
- **What happened.** The link has no address, and the page panics on the click with "this link has data that doesn't fit in its address, such as an empty part of its path". Only a blade's screen can reweigh it, pass it or strike it off, so the mistyped blade stays in stock as a spare. Typing the address `/blades/FB-1%2F.` by hand does open it.

### For the owner to decide
Each of these was seen. README.md or NOTES.md allows the first five.
1. A pasted line that's only `4512,30` registers blade 4512, of 30 g, with no warning.
2. "Pair up from stock" can use up a damaged blade's only replacement, with no warning. With damaged A (100 g) opposite C (100), B (100.5) waiting for a partner, and S (100.2) as the only spare, the plan gives S to B. A's slot is then offered nothing.
3. A technician who's made an engineer can approve a rotor that they built.
4. An admin can invite a second engineer called "eve", and the history shows only names.
5. After 1,800 of the longest reports on one blade, passing it and striking it off are both refused as too large, and nothing else clears them. Those 2 MB of reports also took the data folder to 1.4 GB, which README.md doesn't mention. Anyone on the team can do this, though hardly by accident.
6. The swap dialog forecasts the imbalance for a swap that will be refused for tolerance. It only says so once they confirm.
7. The form for one blade saves `4.51E+03` as 4510 g, and in an English browser `4,512` as 4512 g. A pasted list refuses both, as figures that may have been rounded or misread.

### What was tried
- **The built server, against a model written for this review.** 700 random rotors of 2 to 10 slots, with many ties and tolerances down to 0, had about 1,500 swaps, 2,100 offers and 2,000 plans. Each offer and plan was compared with a search of every choice, and all agreed.
- **Races and crashes.** Eight callers swapped the same ten slots of a rotor of 120, while the server was killed four times. About 2,900 swaps were saved, no fewer than were acknowledged, and replaying the history gave the saved layout. A restart with the clock set back kept a blade's history in order, and its damage.
- **Strangers.** A visitor, someone who's waiting, a technician asking for the list of people, calls from another site, and inviting or withdrawing an account that's in use.
- **The page.** Swapping again and again, offline and with late requests, and cancelling or choosing again while a swap was on its way. Replacing the other blade, stripping the rotor and deleting it while the dialog was open. Approving after an unseen swap, reloading with a form half typed, 1,200 random steps, and 120 slots with the longest serial numbers on a phone and on paper.
- **Odd text.** Serial numbers, rotor names, pasted weights and part numbers, weights in a German browser, and filtering by part numbers that look alike.

## 2027-01-09, a second look at the same program
This looked where the review above didn't, and found one more bug. The one above is still open.

### Bug: if a blade is left without a partner, "Pair up from stock" turns the new pairs so as to unbalance the rotor
- **Input.** Set up a rotor of 24 slots with a tolerance of 1 g, and fit A (4500 g) in slot 1. Register 22 spares of 4502, 4503 and so on up to 4523 g, so that none matches A. Press **Pair up from stock**, and fit the 22 blades. Then register B (4500 g), and fit it in slot 13.
- **Right answer.** A net imbalance of well under 1 g. The dialog says that every pair "is turned to help balance the rotor", and README.md says that pairing up reduces the imbalance. A rotor can't be approved with slot 13 empty, and whatever goes there has to be within 1 g of A. If B is registered before the plan is made, the same 24 blades come to 0.13 g.
- **What happened.** The heavier blade of all 11 pairs went in slots 7 to 18, and the finished rotor shows **6.67 g**. Of the 2,048 ways to turn those pairs, 2,022 are better, and the median is 2.90 g. The plan's only warning is that one slot would stay empty.
- **How widely.** With 36 slots it's 10.48 g in place of 0.09 g. It was worse with each of 40 random stocks for 24 slots, averaging 3.46 g in place of 0.33 g. The same happens if A gets no partner because it's damaged. Every pair is still within tolerance.

### For the owner to decide
Each of these was seen.
1. In "Choose a spare", typing the whole serial number of a blade that can't be fitted, and then Enter, picks another. With FB-2 damaged, `FB-2` picks FB-21, and **Fit** records that. The field shows FB-21, but nothing says that FB-2 is damaged.
2. With both opposite blades damaged, the offer says "Remove it first to be offered a pair for both slots" even if the stock has no pair. With one spare in stock, doing so changes the offer to "Nothing in stock fits".
3. An admin's invitations outlast their being disabled. One that they'd sent for a new admin still worked afterwards.
4. A pasted `4,512.30` registers blade 4, of 512.30 g, as `4512,30` does above. So a column of weights with thousands marks, pasted without its serial numbers, can pass for blades.
5. In **Register blades**, looking at "One at a time" and going back empties a list that's been pasted but not yet registered.
6. Reloading while the sample data loads leaves part of it, and it isn't offered again until that's deleted. If it's all deleted and loaded again, BS-101 and BS-107 come back damaged, so the bird strike rig gets 14 of its 18 blades.

### What was tried
All of it was on the built server, with the page in a real Chromium.
- **Balance.** Plans for 8, 24 and 36 slots, compared with every way of turning their pairs.
- **Accounts.** Joining with an invited address, disabling someone who's invited, and changing a role or disabling someone with their screen open. Two admins demoted each other at once, 40 times, and one was always left. Restarts with ADMIN_EMAIL naming a disabled admin, a technician and a new address.
- **Forms.** Two people editing the same tolerance, weight and part number. Passing, stripping and approving after someone else's change, double clicks, Back with a question open, and typing blades quickly on a slow network.
- **Addresses and text.** Sorting and searching the register, bad pages and slots in the address, serial numbers that look like file names, names and notes that are invisible, and 20 odd pasted lines.
- **Size.** With 20,000 blades and 80 rotors of 120 slots, opening either list, searching and registering each took under 0.6 s, and eight open tabs didn't hold up saves. Paging through the history gave each of its 30,733 entries once.
- **The data folder.** Each of the store's files cut short, corrupted and removed, after a kill and after a clean stop. It kept every blade or refused to start, except that a journal cut short after a kill starts with what's left, and says so in the log. A second server on the same folder is refused, and a link to the folder works.
- **Not tried.** A real mail relay, and `out/backup`.
