# Opposite Slots

An engine test team's register of weighed fan blades. It pairs them across a rotor, draws the rotor as a ring, and finds the least disruptive replacement for a damaged one: the closest single spare, or else a matched pair. A rotor can list the part numbers that it takes, and is then only offered and fitted with those. Technicians record the work, which includes swapping two slots to trim the balance, and an engineer approves the finished layout. [NOTES.md](NOTES.md) has the rules, and who may do what.

## Starting it

    ADMIN_EMAIL=you@example.com ADMIN_PASSWORD=a-long-password stet run --watch

Open http://127.0.0.1:8081, sign in as that admin, and press **Load sample data**. Reloading while it loads leaves only part of it. Then invite a technician and an engineer under **People**, since an admin can't approve a rotor. `stet run` prints the mail that it would send, and needs Node 22.15 or later.

Anyone can create an account, but sees nothing until an admin gives them a role. Admins can demote or disable each other.

Blades that were registered before there were part numbers have none, and their rotors take any blade. To restrict such a rotor, first give its blades and spares their number, with **Set part numbers** under **Blades**, and then list that number in the rotor's settings. Both cancel its approval, so approve it afterwards.

When you paste a list of blades, write each weight with a decimal point. A comma parts the cells, so a line that's only `4512,30` is read as blade 4512, of 30 g, and isn't refused.

A blade can have any number of damage reports. Passing it or striking it off sends them back in one request, so neither works past 2 MB of them, which takes over a thousand of the longest. 1,800 of the longest reports on one blade take 1.4 GB on disk.

## What's proved
**Of every change.** `stet prove` shows that no mutation can break these, and the server also checks them on every save (src/rules.stet). No change may skip the proof.
- A blade is in one slot at most, and a damaged one is never fitted.
- No rotor holds a blade that it doesn't take, whichever of its fittings, its blades' part numbers and its list is changed.
- While a blade is registered, its reports of damage are only added to, in order, until a pass clears them all together.
- A blade can't be registered without the reports that were found in its history since it was last passed. Finding them is only tested.
- Blades in opposite slots are within their rotor's tolerance, and a rotor's number of slots never changes.
- Only an engineer approves a rotor, in their own name, and only with a sound blade in every slot.
- Fitting, removing or moving a blade, reporting damage to a fitted one or changing its part number, or changing the tolerance or the list of part numbers leaves that rotor unapproved.
- Without a change to its blades, its tolerance or its list, a rotor only loses its approval if an engineer withdraws it, with a reason in the history.
- Any change to a rotor, or to a blade in it, adds an entry to that rotor's history. Registering a blade, striking it off, or changing its weight, damage or part number adds one to the blade's.
- An entry in the history is never edited or removed, or added in someone else's name.
- Only technicians and admins fit, remove and move blades. Only engineers and admins set up rotors and change their lists, change a registered blade's part number, and pass or strike off blades. Only an admin sets someone else's name.
- Someone who hasn't been let in changes no blade, rotor or entry.

**Of today's queries and mutations,** for any saved rows. One that's added later needs claims of its own. A screen's *revision* is a number that goes up with each entry in its rotor's or blade's history, so it shows whether the screen is out of date.
- *Approving* (src/approvals.stet, src/rotors.stet). A rotor's screen is sent its saved layout and revision. An engineer's approval succeeds just when the layout is finished, isn't approved yet, and is still at the revision that they saw.
- *Reporting damage* (src/damage.stet). A report is accepted just when it's from someone on the team, and about a registered blade. It's saved after the blade's earlier reports, and its words go in the history of the blade and of any rotor that it's in.
- *Fitting and removing* (src/fitting.stet). The blade goes into or out of the slot that was named, and no other slot changes. If a fitting comes with typed text that's a registered blade's serial number, it fits that blade or none. How that text is tidied, and that the page sends it, are only tested.
- *Swapping* (src/fitting.stet, src/refits.stet).
  - A technician's or an admin's swap is accepted just when it names two different slots of the rotor, both still hold what was seen, and each blade suits its new slot. That means that it's undamaged, the rotor takes it, and it's within tolerance of its new opposite. Anyone else's is refused.
  - Each slot then has what the other had, as fitted by the caller at that time, and the rotor is unapproved. It holds just the blades that it held before, and no other slot, rotor or spare has changed.
  - Each blade that moves gets one entry, with both slots, in its own history and the rotor's. Any other new entry is a cancelled approval.
  - A refused swap changes nothing. That a crash leaves all of a swap or none is only tested.
- *Passing and striking off* (src/damage.stet, src/blades.stet). A blade's screen is sent its saved weight, part number and revision, and all its reports. Passing it or striking it off is refused unless those are still what was seen. A pass leaves it with no reports.
- *Part numbers* (src/numbering.stet, src/rotor_set_up.stet). A change gives the same part number to each blade that it names, and changes nothing else about any blade. If they all had it already, nothing is saved. A rotor keeps its approval if its list and tolerance stay the same, and if its name does too, nothing is recorded.
- *A rotor's stock* (src/access.stet). Its spares are exactly the undamaged blades that it takes and that are in no slot. Spares that it doesn't take make no difference to that list, or to its order. It's only tested that they make none to a whole offer or plan, and that the rotor's screen counts and picks from this same list.
- *Replacing* (src/offer_rules.stet). An empty slot, or one with a damaged blade, is offered the closest of the rotor's spares if any is within tolerance of the opposite blade. Otherwise it's offered two matched spares, for itself and its opposite, and nothing only if no two match. They're the pair that's nearest to the opposite blade, or else to the damaged one. If both slots are empty they go by a median, which is only tested. An offer comes with word that there's a pair in stock just if two of the rotor's spares match.
- *Pairing up* (src/plan_rules.stet, src/plans.stet). A plan fills only empty slots, and only with spares that the rotor takes. The planner uses no spare or slot twice, and leaves each within tolerance of its opposite. It only leaves a sound blade without a partner if no spare that's left over would match it. That it's given all the rotor's spares, and that its whole plan is passed on, are only tested.
- *Accepting* (src/offers.stet, src/plans.stet). An offer is only accepted while it still follows the rule on replacing. Accepting an offer or a plan puts the spares that were shown in their slots, and changes no other slot. That an offer names the right blades as coming out is only tested.
- *Outsiders* (src/privacy.stet). Someone who has signed in but hasn't been let in gets the same refusal from every call about blades, rotors or the history, whatever is saved.

**Where the proofs stop.**
- They don't cover the page. So it's only tested that it shows what the server sent, and sends back what it showed.
- They go by what's saved. It's only tested that a weight, a tolerance, a part number or a list is saved as it was typed, and that pasted serial numbers are read correctly.
- It's only tested that approving a rotor, or reporting, passing or striking off a blade, doesn't do the same to another.
- Apart from approving, swapping and reporting damage, they'd allow a server that refused everything.
- They say nothing about a call that panics, which saves nothing. A swap checks on every call that each blade is out of every slot before it goes back in, and panics if it isn't.
- They take the store's word for what its tables and indexes do, and sign-in's for who is calling and in what role.
- Rows that another release saved aren't proved. They're checked at start-up, and only for the rules in `State.invariants`.
- That a rotor isn't given another's name isn't proved, but is checked on every save.

## What's only tested
- That allowed work succeeds. Generated shifts do every kind of work on the blades of two rotors, and compare the server with a plain model after each step (src/shift.tests).
- That a plan has as many partners as any choice of spares could, and then as many new pairs, and that it takes the closest partners whenever those are as full (src/pairing.tests). Plans for 8 slots are compared with a search of every choice, and rotors of up to 120 have to be finished again from the blades that came out of them. Which pairs it picks has only examples.
- That a plan's new pairs leave the finished rotor at least as well balanced as turning them at random would on average, even if some blades only get their partners later (src/pairing.tests).
- That each rule refuses a bad change (src/state.tests).
- What the history says, apart from a report of damage or a swap.
- That a blade which an earlier release saved as damaged keeps its note, as its first report.
- That data from before part numbers opens with its approvals and its history (test/older_data.py).
- That other work from a screen that's out of date is refused, such as a plan, a withdrawal or stripping a rotor.
- That typing a registered blade's serial number in "Choose a spare" fits that blade, or says why not and fits none, even on a page that's slow or out of date (src/picking.tests).
- That a blade's link opens its screen and outlasts a reload, whatever marks its serial number has (src/links.tests).
- That a dialog keeps what's been typed while other people work (src/dialogs.tests). It does close if its blade is struck off or its rotor is deleted.
- Races, lost replies, crashes and restarts.
- That each export refuses visitors and the roles that it isn't for, and that only an admin can tell someone's email address (src/access.tests).
- That the swap's dialog objects to a swap just when the server would refuse it for damage or tolerance (src/swaps.tests).
- Pasted lists, the imbalance figure and its forecast for a swap, and everything that the page shows.

Pairing up a rotor reduces its imbalance, but doesn't find the least there could be. That figure takes every blade's weight to act at the same radius, so it doesn't replace a balancing run.

`stet test --scripts` runs the tests, including the built server with 10,000 blades, rotors of 120 slots, and a new part number for 1,000 fitted blades at once.

## The code
- src/ is the server. Start with state.stet for the data, rules.stet for what has to stay true, and access.stet for who may do what. routes.stet lists the files that the page calls. refits.stet, renumberings.stet, offer_rules.stet, plan_rules.stet and privacy.stet are only for the proofs.
- site/src/ is the page, which starts in app.stet. share/ has the weights, part numbers, geometry and reasons against a swap that both sides use.
- The page uses Stet's look, data tables, dialogs, menus, tabs, toasts and combobox, with its MultiSelect for a rotor's list. It leaves out extra/zoomable, whose arrow keys pan while the ring's move between slots, and extra/sortable, since dragging one blade mustn't shift the others. Its two columns don't need extra/panes, and it has too few commands for shortcuts, and no button that needs a tooltip. A swap's list of slots is a plain select and not a combobox, since it always has one chosen, and the imbalance follows that choice.
- After changing a saved type, run `stet accept` and commit what it writes.

## Putting it online
For a hosting service, run `stet release --verify --target x86_64-linux-gnu` and then `stet deploy docker`, which adds a Dockerfile and out/backup. Ship everything in out/, and give it these settings. `stet doc DEPLOY BACKUPS` has the rest.
- HOST=0.0.0.0 serves other machines, and PORT is 8080 by default. HOSTS lists the names that people call it by, separated by commas, such as notes.example.com or a router's nas.lan or nas.fritz.box. The server refuses any other, apart from an address or a local name such as localhost.
- STET_BEHIND_PROXY=https says that a proxy in front of it handles TLS. With no proxy, as on a local network, set it to `none`. Passwords and cookies then travel unencrypted.
- DATA is the folder that it saves in, which has to be on a disk that lasts. After the first start, set DATA_THERE=1, so that it won't start empty if that disk is missing. Back it up with `out/backup --from FOLDER --to NEW_FOLDER`, and never with cp. Do that before an upgrade too, since an older release won't start on data that has part numbers, a swap, or a list of reports on a blade.
- ADMIN_EMAIL and ADMIN_PASSWORD add an admin. Use an address that's yours, since its mail can reset the password. If no admin can sign in, a new address adds another.
- SMTP is the mail relay's HOST:PORT, and SMTP_LOGIN is user:password@HOST if it needs a login. MAIL_FROM is the sender's address, and SITE_URL is where a mail's links lead.
