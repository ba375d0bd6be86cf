# Opposite Slots

Opposite Slots is a web app in which an engine test team keeps its register of weighed fan blades. Blades in opposite slots of a test rotor must weigh nearly the same, so each rotor has a tolerance in grams. When a blade is damaged, the app offers the least disruptive replacement, which is the closest single spare, or else a matched pair. Technicians record the work, and an engineer approves the finished layout. [NOTES.md](NOTES.md) has the rules, and who may do what.

## Starting it
You need Stet, and Node 22.15 or later. Run this in the project's folder:

    ADMIN_EMAIL=you@example.com ADMIN_PASSWORD=a-long-password stet run --watch

Open http://127.0.0.1:8081, and sign in with that address and password. Anyone else can create an account, but sees nothing until an admin gives them a role under **People**.

## Replacing a damaged blade
This example starts from an empty register. An admin can do a technician's work, but can't approve a rotor.

1. Press **Load sample data**, and then **Load it**. Wait for it to finish, since reloading the page meanwhile leaves only part of it.
2. Open **Bird strike rig**. It has 18 slots and a tolerance of 1.50 g. The blades in slots 7 and 14 are red, because someone has pressed **Report damage** on each.
3. Choose slot 14 on the ring. Its damaged blade, BS-101, is opposite BS-116, which weighs 4511.41 g. The app offers the closest single spare, BS-220, which weighs 4512.15 g and so is 0.74 g away. Press **Fit this spare**.
4. Choose slot 7. Its damaged blade, BS-107, is opposite BS-108, which weighs 4505.23 g. The closest spare is 5.17 g away, which is too far. So the app offers a matched pair for slots 7 and 16, BS-221 of 4526.10 g and BS-222 of 4526.65 g, which are 0.55 g apart. Press **Fit this pair**, and BS-108 becomes a spare.
5. The rotor is now **Awaiting approval**. Under the ring, its largest difference is 0.84 g, and its net imbalance is 1.86 g.
6. Under **People**, press **Invite someone**. Enter Eve and eve@example.com, choose the role **Engineer**, and press **Invite**. `stet run` prints the mail in place of sending it. Open its link, set a password, press **Sign in with it**, and sign in as eve@example.com.
7. Open **Bird strike rig**, and press **Approve layout**. The rotor is now **Approved**, until anyone changes its blades.

For a rotor of your own, press **Register blades** under **Blades**, **New rotor** under **Rotors**, and then **Pair up from stock**. That reduces the imbalance, but doesn't find the least there could be, so you can trim it with **Swap with another slot**. The figure takes every blade's weight to act at the same radius, so it doesn't replace a balancing run.

## What's proved
`stet prove` shows that no change which the server makes can break these rules, and the server also checks them on every save.
- A blade is in one slot at most, and a damaged one is never fitted. Opposite blades are within tolerance, and a rotor holds only blades whose part numbers it takes.
- Only an engineer approves a rotor, and only with a sound blade in every slot. A change to its blades, its tolerance or its list of part numbers cancels the approval.
- A registered blade keeps its reports of damage until it's passed. One that's registered again gets back those that are found in its history, though finding them is only tested.
- Every change to a rotor or a blade adds to its history, and no entry is rewritten or forged.
- Each kind of change to a blade or a rotor is made only by the roles that NOTES.md allows.

It also proves these things of the calls that the server has today.
- An offer is the closest spare that the rotor takes, if any is within tolerance of the opposite blade. Otherwise it's the nearest matched pair, and nothing only if no two spares match. Which pair is nearest when both slots are empty is only tested.
- A plan fills only empty slots, with spares that the rotor takes. Fitting or removing a blade, or accepting an offer or a plan, changes no slots but those that were named.
- A swap is accepted just when a technician or an admin asks, two different slots hold what was seen, and each blade suits its new slot. It exchanges their blades, and changes no other slot.
- An approval is accepted just when an engineer asks, and the layout is finished, not yet approved, and unchanged since they were sent it. Passing or striking off a blade is refused if its weight, part number, reports or history have changed since it was sent.
- Anyone on the team can report damage to any registered blade.
- A fitting that comes with a registered blade's typed serial number fits that blade or none. Tidying that text, and sending it, are only tested.
- Someone who hasn't been let in gets the same refusal from every call about blades, rotors or the history.

The proofs trust Stet's store and sign-in. They say nothing of a call that panics, which saves nothing. A swap checks on every call that each blade is out of every slot before it goes back in, and panics if it isn't. Rows that another release saved are only checked at start-up, and only for the rules in `State.invariants`. That no rotor gets another's name isn't proved, but is checked on every save.

## What's only tested
- Everything that the page shows and sends is only tested, including the example above. So is reading what's typed or pasted.
- Apart from approving, swapping and reporting damage, it's only tested that allowed work succeeds. It's also only tested that approving a rotor, or reporting, passing or striking off a blade, doesn't do the same to another. Generated shifts compare the server with a plain model after each step.
- It's only tested that a plan is as full as the stock allows and helps the balance, and that an offer names the right blades as coming out.
- Most of the history's wording is only tested, as are the privacy of email addresses, older data, races, lost replies and crashes.

`stet test --scripts` runs the tests, including the built server with 10,000 blades and rotors of 120 slots.

## The code
- The server is in src/. Start with state.stet for the data, rules.stet for what has to stay true, and access.stet for who may do what. refits.stet, renumberings.stet, offer_rules.stet, plan_rules.stet and privacy.stet are only for the proofs. routes.stet lists the files that the page calls, and [AGENTS.md](AGENTS.md) says how to change them.
- The page is in site/src/, and starts in app.stet. What both sides use is in share/.
- The page uses Stet's look, data tables, dialogs, menus, tabs, toasts and combobox. It leaves out extra/zoomable, whose arrow keys pan while the ring's move between slots, and extra/sortable, since dragging one blade mustn't shift the others. Its two columns don't need extra/panes, and it has too few commands for shortcuts, and no button that needs a tooltip. A swap's list of slots is a plain select, since it always has one chosen.

## Putting it online
For a hosting service, run `stet release --verify --target x86_64-linux-gnu` and then `stet deploy docker`, which adds a Dockerfile and out/backup. Ship everything in out/, and give it these settings. `stet doc DEPLOY BACKUPS` has the rest.
- HOST=0.0.0.0 serves other machines, and PORT is 8080 by default. HOSTS lists the names that people call it by, separated by commas, such as notes.example.com or a router's nas.lan or nas.fritz.box. The server refuses any other, apart from an address or a local name such as localhost.
- STET_BEHIND_PROXY=https says that a proxy in front of it handles TLS. With no proxy, as on a local network, set it to `none`. Passwords and cookies then travel unencrypted.
- DATA is the folder that it saves in, which has to be on a disk that lasts. After the first start, set DATA_THERE=1, so that it won't start empty if that disk is missing. Back it up with `out/backup --from FOLDER --to NEW_FOLDER`, and never with cp. Do that before an upgrade too, since an older release won't start on data that has part numbers, a swap, or a list of reports on a blade.
- ADMIN_EMAIL and ADMIN_PASSWORD add an admin. Use an address that's yours, since its mail can reset the password. If no admin can sign in, a new address adds another.
- SMTP is the mail relay's HOST:PORT, and SMTP_LOGIN is user:password@HOST if it needs a login. MAIL_FROM is the sender's address, and SITE_URL is where a mail's links lead.

Admins can demote or disable each other.

A blade can have any number of damage reports, but can't be passed or struck off once they come to 2 MB, which takes over a thousand of the longest. 1,800 of the longest reports on one blade take 1.4 GB on disk.

After an upgrade from before part numbers, blades have none, and rotors take any blade. To restrict such a rotor, first number its blades and spares with **Set part numbers** under **Blades**, and then list that number in the rotor's settings. Both cancel its approval, so approve it afterwards.
