# Notes

## Open questions
There are none.

## Rules that must always hold
### Who may do what
| Person | May |
|-|-|
| A visitor | See nothing. People join only by invitation |
| A viewer | See every feature, the ranking, every plan and the history, and change none of them |
| An engineer | Also enter features and matches, and go on duty for a match |
| The engineer on duty | Also tick off switches for that match, clear ticks, count its crowd and call full time |
| A product lead | See what a viewer does, rank the features and mark them as essential |
| An admin | Do what an engineer does, invite people, give roles and see email addresses |

- Only a product lead can change the ranking, or what's essential. Not even an admin can.
- Only an engineer can enter a feature's load and what it needs, or change a match.
- Only a product lead can remove a ranked feature, since that changes the ranking. Nobody can remove an essential one.
- Only the engineer on duty can count a match's crowd or tick off a switch for it, and the tick is in their own name.
- Only a match's engineer on duty can call its full time, whether alone or with others.
- The engineer on duty for any open match may clear any tick. Duty for a finished match only covers the features that it ticked off.
- Nobody is put on duty by someone else. Only an admin can take someone else off duty without taking over.

### The plan
- It never switches off an essential feature, or anything that one needs, however indirectly.
- It never leaves a feature on while something that it needs is off.
- It follows the ranking. A feature goes before its turn only because it needs one that's going.
- It stops as soon as the load fits. A load that equals the capacity fits.
- The crowd that it gives for a cut is the smallest that doesn't fit without that cut.
- It reports a shortfall exactly when the load doesn't fit with every possible cut made.
- With a match's cuts made, the load of all the open matches that are busy fits at every moment of its spell, or a shortfall is reported. That's for totals up to a billion.
- A match with no partners is planned for its own crowd and capacity.
- Working down the plan, or the list for switching back on, strands no feature at any switch, except within a circle.
- After full time, every feature that the match ticked off is listed to go back on. It's marked to wait while it's in the plan, reserve apart, of an open match that's counted or overlaps this one, or while another match has off something that it needs.
- A feature is warned of exactly when it's on and any match has ticked off something that it needs, however indirectly.
- "Load now" never leaves out a partner without naming it.
- The duty desk's figures agree with the plan's whenever the same features are off.

### The records
- Saving a feature never drops a need that its form shows.
- Nobody is given someone else's name, whatever its capitals, spaces or invisible characters.
- No person, feature or match is given a name that has only spaces and invisible characters, or that sets the direction of its text.
- No two open matches disagree on whether a feature is off. Ticking off what's already off changes nothing, and clearing a feature clears every tick that was saved for it.
- Reading or copying from the checklist never changes a tick. Only its box does, by a click, a tap or Space.
- A tick belongs to the match that made it, and clearing it goes in that match's log, whoever does it.
- Nobody can tick off an essential feature, or anything that one needs.
- A feature can't be removed while another needs it, or while it's switched off.
- A match can't be deleted while it has a tick of its own, or while someone else is on duty for it.
- Full time keeps the features and the ranking of that moment, and the plan's crowd, capacity and partners' names.
- The matches that one "Full time for all" finishes all finish together, or none does, even if the server crashes.
- Each of them keeps exactly the plan that "Full time" would have kept for it at that moment, so its partners include those that finish with it.
- A match that the question didn't name is never finished.
- After full time a match's figures and plan stay as they were, whatever is done to another match, and its switches can only go back on.
- Every change to a feature, the ranking, a match or a switch is in the history, which nobody can rewrite.
- Every invitation, withdrawal, change of role, disabling and enabling is in the history, and only admins see email addresses.

## Other rules
- People's names are compared as features' names are. A name is taken whether its account is active, disabled or only invited, and withdrawing an invitation frees it.
- In a name, all white space counts as a space, and so does U+2800. The invisible characters are Unicode's default-ignorable ones, every other control or format character, and U+FFFC.
- A person's, feature's or match's name is saved without the characters that set the direction of text, since those could have "tap" drawn as "pat". A feature's also loses any white space at its ends. Everyone sees it otherwise as it was typed, even if that's an email address.
- Matches may share a name.
- A name that's already saved stays as it is, even if it would now be refused, and an edit that leaves it alone keeps it. A feature whose name is changed at all needs one that no other has.
- An address that hasn't accepted can be invited again, under its own name or a free one.
- An invitation, a withdrawal, a change of role, a disabling or an enabling adds one line in the admin's name, and inviting again adds another. Anything else that changes nothing adds none, and nor does a refusal or an admin who is added from the settings.
- Those lines give names and no addresses, and are in no match's log. Taking someone off duty has its own line, which is in that match's log.
- Two accounts that were saved with one name both keep it, and work as any others do. One that hasn't accepted can be invited again under any spelling of it.
- There can be up to 200 features, each with its own name, and each needing up to 10 others. Capitals, extra spaces and invisible characters don't make a name different.
- While "Needs" holds typing that hasn't been chosen, other than spaces, the feature's form saves nothing and says so at that field. That's so even if the typing is a feature's whole name.
- Load is in requests a second, for both features and capacity.
- A load is from 0.01 to 100,000 requests a second per 1,000 fans. A crowd or a capacity is at most a billion.
- Loads are worked out exactly, and shown rounded up to a whole request.
- A feature that nobody has ranked goes last, oldest first, and the plan says that it isn't ranked.
- A feature that fans value goes off early with one that it needs. The ranking screen points that out to the product lead.
- An engineer's edit needs no approval, even if it alters what's cut. The history shows it.
- Features may need each other in a circle, and then go off together. None may need itself.
- A feature that stops being essential goes back to its old place in the ranking, if it had one.
- Until full time, a plan follows each change to the features and the ranking at once.
- A match is busy for 1 to 1,440 whole minutes, and for 120 unless someone changes that. Its spell runs that long from kick-off, and excludes its end.
- Two open matches are partners if their spells overlap, or if both have been counted. Today's date and time play no part. Partners are named by kick-off, and then oldest first.
- A match's own crowd is the expected one, or its latest count if that's larger. Its plan is for the busiest moment of its spell, adding up the own crowds of the open matches that are busy then.
- The counted total adds up all open matches' latest counts. Once a match is counted, its "Load now" and "Due now" go by that total, and so does its plan if that's larger. Its desk then shows the total, if it has partners.
- Whenever "Load now" gives a figure, it warns everyone of each partner that has no count, in the order of partners. A count of 0 is a count. The warning changes no figure, and makes nothing due.
- A plan and its desk use the lowest capacity among the match and its partners. The match's "Expected crowd" and "Server capacity", and the crowd beside the date on its card, are still its own.
- "The crowd is larger than expected" goes by the match's own count, and gives the plan's total. The table of finished matches gives that total too.
- A total over a billion fans counts as a billion. The match's screen and its card warn of that, and its screen still does after full time.
- A match that finished before matches had partners keeps its lone plan. Reopening plans a match afresh.
- Every open match's checklist, desk and alerts go by all the ticks, even a finished match's. Another match's tick shows who made it, when, and for which match.
- A card's "1 off" counts just the ticks that its own match made.
- An engineer who may clear any tick can do that from any match's screen, but only ticks off from their own.
- A feature that was saved as ticked off for several matches shows its earliest tick. Clearing it adds a line to each of their logs.
- A feature that waits for a plan names the first match that still needs it off, in the order of partners.
- A finished match's screen has the first screen's reminders of what other finished matches have left off.
- A tick records what someone did, and doesn't work the real switch. So ticks may come in any order and go beyond the plan.
- A warning names the ticked-off features that the broken one needs directly, or through features that are still on, in the order of the ranking. "Load now" still counts a broken feature.
- If a feature becomes essential while it's off, its tick stays, and every open match's screen asks for it to be switched back on.
- Any engineer may take over duty. Someone who is disabled, or stops being an engineer, comes off duty for their open matches.
- Features are listed to go back on in the reverse of the order of cuts. That list and the warnings go by the features and the ranking as they are now, even after full time.
- A match stays open past its kick-off until full time is called, and the engineer on duty can reopen it. A kick-off may be in the past.
- "Full time for all" is for the open matches with exactly this one's kick-off that the engineer is on duty for, whatever their counts and "Busy for". It's offered when there are at least two, and asks first, naming them oldest first. Each gets its usual line in its log. A match that someone else is on duty for, or that nobody is, isn't named and stays open.
- A named match that has since finished, been deleted, moved to another kick-off or left that engineer's duty is passed over, even if it's the one whose screen asked. The rest still finish. If all that are left are no longer theirs, they're told so.
- "Reopen" reopens one match, even if it finished with others.
- Reopening asks first, since the plan that was kept at full time is then lost. Cancelling changes nothing.
- A match that has finished can't be deleted. Finished matches are kept for ever, with no cap.
- The history says which of a match's or a feature's details an edit changed. It gives a kick-off in UTC. The line for a new match says how long it's busy, unless that's 120 minutes.
- Several people may be product leads. Admins choose them, and nobody approves that.
