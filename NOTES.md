# Notes

## Open questions about the spec
None.

## Rules that always hold
1. A blade is in one slot at most, and a slot holds one blade at most.
2. Blades in opposite slots never differ by more than their rotor's tolerance, though they may differ by exactly that. A fitting, a swap or a tighter tolerance that would break this is refused, and not just flagged.
3. A damaged blade is never fitted, swapped into another slot, or offered. It stays damaged until an engineer or an admin passes it, even if it's struck off and registered again.
4. For a damaged blade, the app offers the spare that's closest in weight to the opposite blade. It offers a matched pair only when no single spare is within tolerance of that blade.
5. Only an engineer approves a rotor, in their own name, and only when every slot holds an undamaged blade.
6. An engineer approves the layout that they saw. If it has changed since, they're asked to look again. So is someone who passes or strikes off a blade that has had any work since they saw it.
7. Any change to a rotor's blades cancels its approval, even a swap of two that weigh the same. So does a report of damage to one of them, a new part number for one, a new tolerance, or a new list of the part numbers that it takes. Undoing the change doesn't bring the approval back. Otherwise an approval only ends if an engineer withdraws it, with a reason that the whole team can read, so a new name keeps it.
8. No role can both fit blades and approve a rotor.
9. Every change to a rotor, or to a blade in it, is in that rotor's history, and every change to a blade is in its own. Nobody can rewrite the history, or add to it in someone else's name.
10. Nobody sees or changes a blade or a rotor until an admin has let them in.
11. No report of damage is dropped, even one that repeats another's words, and each has its own entry in the history. Wherever a blade's damage is shown, that's all its reports since it was last passed, oldest first, even if it was struck off meanwhile. A pass clears them all together, and nobody passes a blade without having been shown them all.
12. If the spares can finish a rotor that has no damaged blade, without moving a fitted one, "Pair up from stock" finishes it.
13. A rotor never holds a blade that it doesn't take, damaged or not, so a fitting, a new part number or a new list that would break this is refused. A rotor with a list of part numbers takes only blades that have one of them, and one with no list takes any blade.
14. Spares that a rotor doesn't take make no difference to its offers or plans, and aren't listed for picking by hand. Wherever a rule about those says "spare" or "stock", here or in SPEC.md, it means only the undamaged blades that the rotor takes and that are in no slot.
15. After a swap, the rotor holds just the blades that it held before, and no other slot, rotor or spare has changed.
16. A swap happens whole or not at all. A refusal says why, and changes and records nothing.
17. A plan's new pairs are turned for the rotor as it will be once it's finished, and never to offset a partner that's still to come. A blade that the plan leaves with an empty opposite, damaged or not, counts as if it had a partner of its own weight.
18. Typing a registered blade's whole serial number in "Choose a spare" never records a different blade, however quickly Enter and Fit follow, and even if the page hadn't heard of it. Capitals and spaces at either end don't matter. If the blade can't go in the slot, the screen gives one reason in place of the list: it's damaged, it's in a slot, the rotor doesn't take it, or it's out of tolerance. Only a spare that's picked from the list with the arrows or the pointer is fitted whatever was typed.
19. Every registered blade can be opened from its links. Its address is `/blades/` and its serial number, with any slashes escaped. If that has `.` or `..` by itself after a slash, its slashes are written as `~`, as in `/blades/FB-1~.`.

### Who may do what
| | Waiting | Technician | Engineer | Admin |
|-|-|-|-|-|
| See the rotors, the blades and the history | | yes | yes | yes |
| Register blades, with or without a part number, reweigh them, and report damage | | yes | yes | yes |
| Fit, remove and swap blades | | yes | | yes |
| Set up, edit and delete rotors | | | yes | yes |
| Set, change or clear a registered blade's part number | | | yes | yes |
| Pass a damaged blade as sound, or strike one off the register | | | yes | yes |
| Approve a rotor, or withdraw an approval | | | yes | |
| Let people in, give roles, and see email addresses | | | | yes |

## Other rules
### Blades
- Weights are in grams, to two decimal places, and at most 100 kg.
- A serial number has up to 32 letters, digits and the marks `- . / _`, and starts with a letter or a digit. It's saved in capitals, so `fb-1` and `FB-1` are the same blade.
- A pasted list has up to 1,000 blades, and is registered whole or not at all. A line's cells are parted by tabs if it has any, or else by semicolons, commas or spaces, in that order. So the line `4512,30` is blade 4512, of 30 g, and `4,512.30` is blade 4, of 512.30 g.
- A pasted weight has no thousands mark or exponent, and up to two decimals after a point. The form for one blade does take `4.51E+03` as a weight, and in an English browser `4,512`.
- Looking at "One at a time" empties a list that's been pasted but not yet registered.
- A blade has to be out of its rotor to be reweighed or struck off, and a rotor has to be empty to be deleted. Their entries stay on the History screen, but they no longer have screens of their own.
- A damaged blade stays in its slot until a technician records that it's out.
- Fitting or removing one blade, or reporting damage, records something that has happened. So it's accepted from a screen that's out of date, as long as it's still possible.

### Rotors
- A rotor has an even number of slots, from 2 to 120, which can't be changed. They're numbered clockwise from the top. Its tolerance is at most 1,000 g.
- A rotor can't be given another's name, even in a different case, with more spaces or with invisible marks.
- Sample data is only offered to an admin, and only while there are no rotors or blades. Each sample rotor has its own part number, as do its blades and spares.

### Part numbers
- A blade has one part number, or none. It's written and saved just as a serial number is. The one that's given with a pasted list goes to every line, and the form for one blade keeps it for the next. A blade that's registered again has whatever is given then.
- A part number can be changed on the blade's screen, even if the blade is damaged, or for up to 1,000 blades at once by pasting their serial numbers, one to a line. Blank lines and repeats are ignored, and don't count toward the 1,000. The list is done whole or not at all, and a refusal names the first blade that's unknown or can't be changed. A blank part number clears theirs. The blade's own screen asks again if someone else has changed the number meanwhile, but a list replaces whatever is there.
- A rotor lists up to 8 different part numbers, and order and repeats don't matter. Blades that have them may be mixed freely, even in opposite slots.
- The history has the part number that a blade was registered with, the list that a rotor was set up with, and the old and the new for each change to either. Saving one that's unchanged records nothing, and keeps the approval.
- A refused fitting says what the rotor takes, and a refused list names one blade that it would leave out, and its slot. When nothing fits, the message gives the part numbers that would do.
- A blade's part number is on its screen, in the slot's panel, in offers and plans, and in the list of blades, which can be searched and filtered by it, including for "None". A rotor's screen shows its list, or "Takes any blade", and how many spares it takes.

### Offers
- An empty slot gets an offer too. Of two spares that are equally close, the lighter is offered.
- The pair that's offered is the one that's nearest in weight to the opposite blade, going by whichever of its two is farther. Of two that are equally near, it's the better matched. With no opposite blade, it goes by the damaged one, or else by the rotor's median, or else by the stock's.
- If the opposite blade is damaged too, a single spare is still offered if one matches it. If the stock has a matched pair, which may include that spare, the offer says that taking the opposite blade out first gets a pair instead. Otherwise it says that there's no matched pair.
- A damaged blade with an empty opposite is offered a pair or nothing, since a single spare would have no partner.
- A pair goes in all at once or not at all, and the sound blade that it replaces becomes a spare.
- An offer reserves nothing, so two slots may be offered the same spare, and whoever accepts first gets it. Nor does a plan reserve anything for a damaged blade that's still fitted, so it can use up that blade's only single spare.
- An offer or a plan is out of date if a spare in it gets a new part number, even one that the rotor takes.
- Only an offer or a plan warns of uneven weights. It does so if it would leave the rotor's blades more than a tenth apart, or if it replaces them all with blades that far from the old.

### Plans
- "Pair up from stock" fills only empty slots, and gives a damaged blade no partner. First it partners as many of the sound blades that have an empty opposite as any choice of spares could. Of the choices that do so, it takes one that fits the most new pairs.
- Each waiting blade gets the closest spare that's left, in the order of the empty slots, if that makes the rotor as full as it can be. Otherwise its partner may be any that's within tolerance. The same rotor and stock always give the same plan.
- A plan's new pairs needn't be the best matched. They're made from the lightest up, so of 99.1, 100 and 100 g it pairs the first two.

### Swaps
- A swap starts from a slot that holds a blade, and takes any other slot of the same rotor. The two blades change places, or if the other slot is empty, the blade moves there. Only the layout that it ends with has to be within tolerance.
- The list of slots to swap with shows what each holds, and starts at the opposite one. If every slot holds a blade, the net imbalance is shown as it is and as it would be.
- While the chosen swap would be refused for damage or tolerance, the dialog gives the reason, and no figure or moves for afterwards. That's so whether or not the rotor is full, and it keeps up with other people's work.
- Each blade that a swap moves gets one entry, in its own history and the rotor's, and none for being removed or fitted. It's then shown as fitted by whoever swapped it, at that time.
- A swap is out of date if either of its slots no longer holds the blade that was shown, going by serial number, or is no longer empty. Work on other slots doesn't make it so. If the other slot changes while the dialog is open, the dialog shows that and refuses the next press, and they can then confirm what it now shows.

### People
- Someone who becomes an engineer may approve their earlier work. The history shows who fitted each blade.
- Two people may share a name, and the history can't tell them apart.
- A disabled admin's invitations still work, unless another admin withdraws them.
