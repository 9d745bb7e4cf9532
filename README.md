# Match Day Switch-Off Plan

A web app for the team behind a live scores app. It works out which features to switch off, in an agreed order, as a match's crowd grows.

- **Engineers** enter each feature's load and what it needs, and each match's expected crowd and server capacity.
- **The product lead** drags the features into order and marks a few as essential, and sees what that means for a coming match.
- **Each match gets a plan:** what to switch off, the crowd at which each cut becomes necessary, and any shortfall.
- **The engineer on duty** enters the real crowd, sees which cuts are due, and ticks off the switches while the others watch. After full time they get a list of what to switch back on.

## Starting it

    ADMIN_EMAIL=you@example.com ADMIN_PASSWORD=choose-a-password stet run --watch

Sign in at http://127.0.0.1:8081, and invite a product lead and some engineers from People. `stet run` prints each invitation in place of mailing it, and needs Node 22.15 or later. The server also starts with no settings, but nobody can sign in until it has an admin.

An admin can't change the ranking, but does choose who the product leads are, and can demote or disable any other admin. NOTES.md has who may do what, the rules, and the open questions.

## What's proved, and what's tested

    stet prove --thorough
    stet test --thorough --scripts

**Proved of every plan** that the planner returns, whatever the features and their needs:
- No essential feature is cut, and nor is anything that one needs, however indirectly.
- After each cut, nothing is left on without all that it needs.
- Each cut is for the first feature in the ranking that can still go, and takes only that and what depends on it.
- No cut is made once the load fits, and none is held back while it doesn't.
- A cut's crowd is the smallest that doesn't fit without it.
- The shortfall is the least extra capacity with which the load would fit.

Those claims share a few one-line helpers with the code, such as the sum of the loads that are still on. Those helpers are only tested, by comparing generated plans with a separate, plain planner. That the planner always returns is only tested too.

**Proved of every change that the server can save:**
- Only a product lead changes the ranking or what's essential, and nobody removes an essential feature.
- Only an engineer or an admin adds or edits a feature, or changes a match.
- Nobody is put on duty by someone else. Only the engineer on duty ticks a switch, calls full time or reopens a match.
- Nobody ticks off a feature that's essential at the time, or needed by one that is. An earlier tick stays.
- While a match is finished, its figures and its plan stay the same, and nothing more is ticked off.
- Each change to a feature, the ranking, a match or a switch adds to the history in its maker's name, and nothing there is edited or removed. An entry's words are only tested.

**Checked on every change:** whatever is needed, ranked or ticked still exists.

**Only tested:** all that the screens show, including the chart, the order within a cut and the warnings. So is that people can do what they're allowed to, that visitors see nothing and only admins see email addresses, and what happens with stale screens, people acting at once, lost replies and crashes. Everyone who is signed in may read every plan, so no table is private.

## Finding your way around
- share/ is the planner, which the page and the server both use. Read dependencies, cuts and plans, in that order.
- src/ is the server. state.stet and rules.stet have the saved data and its rules, and access.stet has who may do what. Its .tests files also drive the page.
- site/ is the page, which starts in site/src/app.stet.

The page uses Stet's look, data tables, sortable list, MultiSelect, dialogs, menus and toasts. It leaves tree_view, since a feature can need several others, and tabs and tooltips, since the engineer on duty should see everything without switching or hovering. It leaves shortcuts, since a tick should be deliberate. The plan and the history are lists and not data tables, as their order mustn't change. Stet has no chart, so that's drawn in SVG.

## Putting it online
Stet's pages are experimental. After a change to the saved types, run `stet accept` and commit what it writes.

For a hosting service, run `stet release --verify --target x86_64-linux-gnu` and then `stet deploy docker`, which adds a Dockerfile and out/backup. Ship everything in out/, and give it these settings. `stet doc DEPLOY BACKUPS` has the rest.
- HOST=0.0.0.0 serves other machines, and PORT is 8080 by default. HOSTS lists the names that people call it by, separated by commas, such as notes.example.com or a router's nas.lan or nas.fritz.box. The server refuses any other, apart from an address or a local name such as localhost.
- STET_BEHIND_PROXY=https says that a proxy in front of it handles TLS. With no proxy, as on a local network, set it to `none`. Passwords and cookies then travel unencrypted.
- DATA is the folder that it saves in, which has to be on a disk that lasts. After the first start, set DATA_THERE=1, so that it won't start empty if that disk is missing. Back it up with `out/backup --from FOLDER --to NEW_FOLDER`, and never with cp.
- ADMIN_EMAIL and ADMIN_PASSWORD add an admin. Use an address that's yours, since its mail can reset the password. If no admin can sign in, a new address adds another.
- SMTP is the mail relay's HOST:PORT, and SMTP_LOGIN is user:password@HOST if it needs a login. MAIL_FROM is the sender's address, and SITE_URL is where a mail's links lead.
