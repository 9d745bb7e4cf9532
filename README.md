# Match Day Switch-Off Plan

This is a web app for the team behind a live scores app. When a match draws more fans than the servers can take, some features have to be switched off. The app works out which ones, in an order that was agreed beforehand, and the crowd at which each cut becomes necessary.

Engineers enter each feature's load and the other features that it needs. A product lead ranks the features by what fans could best do without, and marks a few as essential. On the day, the engineer on duty counts the crowd and ticks off each switch. The app only records a switch, so someone still has to throw the real one.

## Your first plan
You need Stet, and Node 22.15 or later. Start an empty server from this folder, and it will keep its data in data/.

    ADMIN_EMAIL=you@example.com ADMIN_PASSWORD=choose-a-password stet run

1. **Invite the team.** Open http://127.0.0.1:8080, and sign in with that address and password. On People, click "Invite someone", and invite eve, at eve@example.com, as an engineer. Then invite pat, at pat@example.com, as a product lead.
2. **Accept the invitations.** The terminal prints each one in place of mailing it. Open each link, and choose a password of at least 8 characters. To change from one person to another below, sign out from the menu with your name on it.
3. **Enter the features.** Sign in as eve, and on Features, click "Add a feature" for each of these. A load is in requests a second. Under "Needs", choose the feature from the list.

   | Name | Load per 1,000 fans | Needs |
   |-|-|-|
   | Polls | 4 | |
   | Feed | 2 | |
   | Chat | 8.5 | |
   | Reactions | 2.5 | Chat |
   | Scores | 3 | Feed |

4. **Rank them.** Sign in as pat, and on Ranking, click "Rank" beside Polls, Feed, Chat and Reactions, in that order. Then click "Mark essential" beside Scores.
5. **Add a match.** Sign in as eve, and on Matches, click "Add a match". Call it Derby, and give it any kick-off, an expected crowd of 70,000 and a server capacity of 1,000.
6. **Read its plan.** The load is 1,400 req/s with everything on, and 350 after the plan. The screen says "Switch off 3 features and the load fits, with 650 req/s to spare."

   | Cut | Switch off | Saves |
   |-|-|-|
   | From 50,001 fans | Polls | 280 req/s |
   | From 62,501 fans | Reactions, and then Chat | 770 req/s |

   Feed is ranked second, but it stays on because Scores needs it. Reactions goes with Chat because it can't work alone. From 200,001 fans there's nothing left to cut.
7. **Tick off the first switch.** Click "Go on duty", enter 55,000 as the latest count, and click "Update". "Load now" is 110% of capacity, and the first cut is "Due now". Tick the box beside Polls. The load falls to 88%, and there's room for 62,500 fans.

When the match is over, "Full time" keeps its plan and lists what to switch back on. Matches that overlap are called partners. They're planned together, for their busiest moment and their lowest capacity, and they share one tick for each switch. "Full time for all" finishes all of an engineer's matches at one kick-off. NOTES.md has the rules, and says who may do what.

## What's proved, and what's tested

    stet prove --thorough
    stet test --thorough --scripts

**These are proved of the calculations,** for any input on which they return an answer:
- A plan never cuts an essential feature or anything that one needs, and never leaves a feature on without what it needs.
- A plan follows the ranking, and stops as soon as the load fits. Each cut's crowd is the smallest that doesn't fit without it, and a shortfall is the least extra capacity that would do.
- While a match is busy, its cuts make the load of all the busy open matches fit each of their capacities, or it reports a shortfall. That holds for up to a billion fans in all.
- Working down the plan, or the list for switching back on, never leaves a feature on without one that it directly needs from that list, unless the two need each other in a circle.
- A feature gets a warning exactly when it's on and something that it needs is ticked off.
- "Load now" adds up the features that aren't ticked off, and "Room for" is the largest crowd that fits with those.

**These are proved of every change that this server saves:**
- Only a product lead changes the ranking or what's essential. Only an engineer or an admin adds or edits a feature or a match.
- Only the engineer on duty counts a match's crowd, ticks off a switch for it, calls its full time or reopens it. Nobody ticks off a feature that's essential at the time, or needed by one that is.
- A feature isn't removed while it's essential, needed or switched off.
- Full time keeps the features, ranking, crowd and capacity of that moment, and they don't change while the match is finished. "Full time for all" keeps the same for each match as "Full time" would have.
- Every change to a feature, the ranking, a match or a switch adds a line to the history under its maker's account, and no line is ever edited or removed.
- Nobody is given a name that compares equal to another person's, though two that were saved alike can stay so.

**These are checked as each change is saved:** whatever is needed, ranked or ticked exists, no feature is given another's name, and no new name is blank or sets the direction of its text.

**The rest is only tested,** by examples and against plain models:
- The proofs don't show that each calculation is given the right values and always returns, or that the screens show its answer. That includes the chart, "Due now", "Leave off for now" and the history's words.
- A server that refused everything would keep the rules about changes, so it's the tests that show that it accepts what's allowed, and saves what was asked for.
- It's tested that visitors see nothing, that only admins see email addresses, that changes to roles are in the history, and that names are compared as NOTES.md says.
- So are people acting at once, stale screens, lost replies, crashes, and stores that earlier builds wrote.

The proofs take Stet's store at its word, and say nothing of rows that another release saved. The claims share two one-line helpers with the planner, so its plans are also compared with a plain planner's, which uses neither.

## Limits
- Fans who linger after full time aren't counted: a finished match's crowd counts for no other. A match that has been counted counts until its full time, however long ago it kicked off, so remember to call it.
- A count can be corrected, but not taken back. A match that's counted by mistake, even at 0, shares its capacity with the other counted ones, until it's finished or deleted.
- A feature doesn't wait for a match that starts just as this one ends, unless that has been counted. So it may be listed to go back on, though the next plan needs it off.
- Full time keeps the plan for the latest count or the expected crowd, and not for the largest count. Counting as fans leave can make it show fewer cuts than were made.
- "Full time for all" leaves open any match that the engineer isn't on duty for. When that one finishes, its kept plan leaves out those that finished first.
- Reopening a match brings its old count back, which adds to every counted match's load.
- The table of finished matches shows who is on duty now. Only the log has who was at full time.
- An engineer can rename any feature, even an essential one, with no approval. The history shows it.
- Names are compared without their capitals, extra spaces and invisible characters. Other look-alikes, such as letters from other alphabets, count as different.
- Names that were saved under looser rules stay as they are, even if they're blank, alike or turned round. A feature or an open match can be renamed.
- Each finished match keeps its own copy of the features. "Full time for all" is tested with 400 matches and 200 features. A click that would need more than 256 MiB, as 1,000 such matches do, is refused and finishes none.
- A finished match's plan is worked out afresh from what was kept, so a change to the planner would change it.
- An admin can't change the ranking, but does choose the product leads, and can demote or disable any other admin. Everyone can see those changes in the history.

## Putting it online
Stet's pages are experimental. After a change to the saved types, run `stet accept` and commit what it writes.

For a hosting service, run `stet release --verify --target x86_64-linux-gnu` and then `stet deploy docker`, which adds a Dockerfile and out/backup. Ship everything in out/, and give it these settings. `stet doc DEPLOY BACKUPS` has the rest.
- HOST=0.0.0.0 serves other machines, and PORT is 8080 by default. HOSTS lists the names that people call it by, separated by commas, such as notes.example.com or a router's nas.lan or nas.fritz.box. The server refuses any other, apart from an address or a local name such as localhost.
- STET_BEHIND_PROXY=https says that a proxy in front of it handles TLS. With no proxy, as on a local network, set it to `none`. Passwords and cookies then travel unencrypted.
- DATA is the folder that it saves in, which has to be on a disk that lasts. After the first start, set DATA_THERE=1, so that it won't start empty if that disk is missing. Back it up with `out/backup --from FOLDER --to NEW_FOLDER`, and never with cp.
- Nobody can sign in until there's an admin. ADMIN_EMAIL and ADMIN_PASSWORD add one, who is called "Admin", or else the first free one of "Admin 2", "Admin 3" and so on. Use an address that's yours, since its mail can reset the password. If no admin can sign in, a new address adds another.
- SMTP is the mail relay's HOST:PORT, and SMTP_LOGIN is user:password@HOST if it needs a login. MAIL_FROM is the sender's address, and SITE_URL is where a mail's links lead.

## Working on it
AGENTS.md says where the code and the tests are. `stet run --watch` rebuilds the app as you edit it, and serves it at http://127.0.0.1:8081.

The page uses Stet's look, data tables, sortable list, MultiSelect, dialogs, menus and toasts. It leaves tree_view, since a feature can need several others, and tabs and tooltips, since the engineer on duty should see everything without switching or hovering. It leaves shortcuts, since a tick should be deliberate. The plan and the history are lists and not data tables, as their order mustn't change. Stet has no chart, so that's drawn in SVG.
