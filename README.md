# Match Day Switch-Off Plan

A web app for the team behind a live scores app. It works out which features to switch off, in an agreed order, as a match's crowd grows.

- **Engineers** enter each feature's load and what it needs, and each match's expected crowd, its server capacity and how long it's busy for.
- **The product lead** drags the features into order and marks a few as essential, and sees what that means for a coming match.
- **Each match gets a plan:** what to switch off, the crowd at which each cut becomes necessary, and any shortfall.
- **Matches that overlap are planned together,** for the busiest moment and the lowest capacity, and they share one tick for each real switch.
- **The engineer on duty** enters the real crowd, sees which cuts are due, and ticks off the switches while the others watch. "Load now" goes by counts alone, and names any partner that hasn't been counted. After full time they get a list of what to switch back on, and what to leave off for another match.
- **"Full time for all"** finishes every match at one kick-off that the engineer is on duty for, and each keeps the plan that it had just before.

## Limits
- Fans who linger after full time aren't counted: a finished match's crowd counts for no other. A match that has been counted counts until its full time, however long ago it kicked off, so remember to call it.
- A count can be corrected, but not taken back. A match that's counted by mistake, even at 0, shares its capacity with the other counted ones, until it's finished or deleted.
- A feature doesn't wait for a match that starts just as this one ends, unless that has been counted. So it may be listed to go back on, though the next plan needs it off.
- Full time keeps the plan for the latest count or the expected crowd, and not for the largest count. Counting as fans leave can make it show fewer cuts than were made.
- "Full time for all" leaves open any match that the engineer isn't on duty for. When that one finishes, its kept plan leaves out those that finished first.
- Reopening a match brings its old count back, which adds to every counted match's load.
- The table of finished matches shows who is on duty now. Only the log has who was at full time.
- An engineer can rename any feature, even an essential one, with no approval. The history shows it.
- Names are compared without their capitals, extra spaces and invisible characters. Other look-alikes, such as letters from other alphabets, count as different.
- Names that were saved under looser rules stay as they are, even if they're blank, alike or turned round. A feature or an open match can be renamed.
- Each finished match keeps its own copy of the features. "Full time for all" is tested with 400 matches and 200 features. A click that would need more than 256 MiB, as 1,000 such matches do, is refused and finishes none.

## Starting it

    ADMIN_EMAIL=you@example.com ADMIN_PASSWORD=choose-a-password stet run --watch

Sign in at http://127.0.0.1:8081, and invite a product lead and some engineers from People. `stet run` prints each invitation in place of mailing it, and needs Node 22.15 or later. The server also starts with no settings, but nobody can sign in until it has an admin.

Each person needs a name of their own, since the history goes by it.

An admin can't change the ranking, but does choose who the product leads are, and can demote or disable any other admin. The history shows each of those changes to everyone. NOTES.md has who may do what, and the rules.

## What's proved, and what's tested

    stet prove --thorough
    stet test --thorough --scripts

**Proved of every plan** that the planner returns, whatever the features and their needs:
- No essential feature is cut, and nor is anything that one needs, however indirectly.
- After each cut, nothing is left on without all that it needs.
- Each cut is for the first feature in the ranking that can still go, and takes only that and what depends on it.
- No cut is made once the load fits, and none is held back while it doesn't.
- A cut's crowd is the smallest that doesn't fit without it, and the cut is in the plan exactly from that crowd.
- Its loads add up the features that are on, and are rounded up. A cut saves what its own features cost, to within a request a second.
- The shortfall is the least extra capacity with which the load would fit. There is one exactly from the crowd at which nothing is left to cut.
- "Switch off 3 features" counts the features of the cuts that are made, each once.

**Proved of matches that are planned together.** A match is open until its full time, and its crowd is the expected one, or its latest count if that's larger.
- For as long as a match is busy, its cuts make the load of all the busy open matches fit each of their capacities, or a shortfall is reported. That's for totals up to a billion fans.
- Its total is the sum of those crowds at its busiest moment. Once it's counted, the sum of all the open matches' counts is used if that's larger. A total over a billion counts as a billion.
- Its partners are just the open matches that overlap it, and, once it's counted, the other counted ones. They're named in order of kick-off, and its capacity is the lowest of theirs and its own.
- With no partners, its total and its capacity are just its own.
- The server plans with each open match once, and with no finished one.
- A finished match's total, capacity and partners don't depend on any other match.

**Proved of "Full time for all",** when the server accepts it:
- It finishes a match exactly when the request names it, it's still open, it still has that kick-off, and the caller is on duty for it.
- Each keeps exactly what "Full time" would have kept for it at that moment.
- No other match's kept plan changes, and nor do any match's figures or ticks.

It's only tested that a crash finishes all of them or none, that the question names the right matches and the page sends just those, and that each log gets its line.

**Proved of match day's lists and figures:**
- The features that the server sends as off are those that any match has ticked, each once, whichever match is asked for. That it's the earliest tick that shows is only tested.
- Each cut lists just its own features. Working down the plan never leaves a feature on without one that it needs, unless the two are in a circle.
- After full time, the list for switching back on has each of the match's ticked-off features, once. Before then, it has just the ticked-off ones that are essential, or needed by one that is.
- That list is in the reverse of the order of cuts, and each feature comes after what it directly needs, unless the two are in a circle. That it also comes after what it needs through a feature that's still on is only tested.
- A feature on that list is given a reason to wait only in the two cases below. That a reason then puts it under "Leave off for now", and that nothing waits for good, is only tested.
  - An open match that's counted, or that overlaps this one, has it among its cuts, and not just in reserve. The first such match is named.
  - Another match has ticked off something that it needs. That it always gets this reason is proved if that match is open, and a plan may cut what it ticked off. Otherwise that's only tested.
- A feature is warned of exactly when it isn't ticked off, but needs one that is, however indirectly. The warning names at least one feature, and only ones that are ticked off and needed. That they're just the nearest ones is only tested.
- "Load now" adds up the features that aren't ticked off, and "Room for" is the largest crowd that fits with those. With the first cuts ticked off, there's room for one fan fewer than the next cut's crowd. With the whole plan ticked off, the load at its crowd is what it promised.
- The total for "Load now" adds up the open matches' counts. The list of those that it leaves out has just the partners with no count, in order of kick-off. That the desk shows that list whenever it gives a figure is only tested.

**Proved of the ranking:**
- A move puts a feature just before the chosen one, or else last. It's there once, and the others keep their order.
- The server's list has each saved feature once, with its load and its needs. They're in the order of the ranking, with any that aren't ranked last.

**Proved of every change that the server can save:**
- Nobody is given a name that compares equal to another account's, though two that were saved alike can stay so. That the comparison ignores capitals, spaces and invisible characters is only tested, on every character that Unicode has assigned.
- Only a product lead's account changes the ranking or what's essential, and nobody removes an essential feature. Engineers can still affect what's cut, by changing a feature's needs or its name.
- Only an engineer or an admin adds or edits a feature, or changes a match.
- A feature isn't removed while it's needed or switched off, and a match isn't deleted while it has a tick of its own, or while someone else is on duty for it.
- Nobody is put on duty by someone else, and only an admin takes someone else off duty without taking over.
- Only the engineer on duty counts the crowd, ticks off a switch, calls full time or reopens a match.
- A tick is only cleared by an engineer who is on duty for an open match, or for one that has ticked that feature off.
- A feature only gets a tick while it has none, and loses all of its ticks at once.
- Nobody ticks off a feature that's essential at the time, or needed by one that is, however indirectly. An earlier tick stays.
- What's kept at full time is the features and the ranking of that moment, in the same order, and the crowd, capacity and partners that it was planned for.
- While a match is finished, its figures and all that was kept stay the same, and nothing more is ticked off for it.
- Each change to a feature, the ranking, a match, a switch or someone else's name adds a line to the history under its maker's account, and nothing there is edited or removed. That covers a new invitation and a withdrawal. What the line says, and whose log it's in, is only tested.

**Where the proofs stop:**
- They're about calls that return. The search through needs is proved to end, but that the planner never overflows or panics is only tested, up to the largest input.
- They cover the calculations. That each is given the right values, and that its answer is saved or shown, is only tested. That includes copying a match's saved figures, choosing the ticks for each list, and which matches the cards and the ranking screen plan with.
- A match's cuts are proved to be enough. That they're no more than it needs depends on the planner being given just its total and capacity, which is only tested.
- "Oldest first" is only tested, both for features that aren't ranked and for matches with the same kick-off.
- "Switch off 3 features" and the safe orders for switching suppose that no two features share an id, which is proved of the server's list.
- The claims share two one-line helpers with the code, `is_cut` and `needs_any`. Generated plans are also compared with a plain planner that uses neither.
- A server that refused everything would keep the rules about changes. That it accepts what's allowed, and saves what was asked for, is only tested, by examples and against a plain model.
- Those rules take the store's library at its word, and say nothing of rows that another release saved.
- A finished match's plan is worked out afresh from what was kept, so a change to the planner would change it.

**Checked on every change:** whatever is needed, ranked or ticked exists, no feature needs itself, is ranked twice or is given another's name, no person, feature or match is given a name that's blank or sets the direction of its text, and only an admin sets someone else's name.

**Only tested:**
- All that the screens show, including "Due now", "Never cut", the chart, the percentages, the notes on the ranking and the words in the history.
- That saving a feature never drops a need that its form shows, by drawn typing, keys and clicks. That only its box changes a tick, by clicking all over the checklist.
- That visitors see nothing, and only admins see email addresses. Two scenes are each played with two different addresses, and what outsiders are sent has to be the same. Everyone who is signed in may read every plan, so no table is private.
- That a change of role, a disabling, an enabling or a repeated invitation adds its line, and that nothing else does. The store's rules can't see those, so generated steps are compared with a plain list of accounts.
- That someone who is disabled or demoted comes off duty.
- That data from before matches had partners opens, with its finished plans still alone. src/before_partners/ is a store that the build of that time wrote. So is src/odd_names/, whose names would now be refused, and are kept.
- What happens with stale screens, people acting at once, lost replies and crashes.

## Finding your way around
- share/ is the planner, which the page and the server both use. Read dependencies, cuts, plans, partners, progress and overlaps, in that order. share/proofs/ has their lemmas.
- src/ is the server. state.stet and rules.stet have the saved data and its rules, and access.stet has who may do what. Its .tests files also drive the page, saturday.tests has matches that overlap, kickoff.tests and kickoff_screen.tests have "Full time for all", model.tests is the plain model, and roster.tests has the one for accounts.
- site/ is the page, which starts in site/src/app.stet.

The page uses Stet's look, data tables, sortable list, MultiSelect, dialogs, menus and toasts. It leaves tree_view, since a feature can need several others, and tabs and tooltips, since the engineer on duty should see everything without switching or hovering. It leaves shortcuts, since a tick should be deliberate. The plan and the history are lists and not data tables, as their order mustn't change. Stet has no chart, so that's drawn in SVG.

## Putting it online
Stet's pages are experimental. After a change to the saved types, run `stet accept` and commit what it writes.

For a hosting service, run `stet release --verify --target x86_64-linux-gnu` and then `stet deploy docker`, which adds a Dockerfile and out/backup. Ship everything in out/, and give it these settings. `stet doc DEPLOY BACKUPS` has the rest.
- HOST=0.0.0.0 serves other machines, and PORT is 8080 by default. HOSTS lists the names that people call it by, separated by commas, such as notes.example.com or a router's nas.lan or nas.fritz.box. The server refuses any other, apart from an address or a local name such as localhost.
- STET_BEHIND_PROXY=https says that a proxy in front of it handles TLS. With no proxy, as on a local network, set it to `none`. Passwords and cookies then travel unencrypted.
- DATA is the folder that it saves in, which has to be on a disk that lasts. After the first start, set DATA_THERE=1, so that it won't start empty if that disk is missing. Back it up with `out/backup --from FOLDER --to NEW_FOLDER`, and never with cp.
- ADMIN_EMAIL and ADMIN_PASSWORD add an admin, who is called "Admin", or else the first free one of "Admin 2", "Admin 3" and so on. Use an address that's yours, since its mail can reset the password. If no admin can sign in, a new address adds another.
- SMTP is the mail relay's HOST:PORT, and SMTP_LOGIN is user:password@HOST if it needs a login. MAIL_FROM is the sender's address, and SITE_URL is where a mail's links lead.
