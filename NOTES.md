# Notes

## Rules that must always hold
### Who may do what
| Person | May |
|-|-|
| A visitor | See nothing. People join only by invitation |
| A viewer | See every feature, the ranking, every plan and the history, and change none of them |
| An engineer | Also enter features and matches, and go on duty for a match, or take it over |
| The engineer on duty | Also count that match's crowd, tick off switches for it in their own name, call its full time and reopen it |
| A product lead | See what a viewer does, rank the features and mark them as essential |
| An admin | Do what an engineer does, invite people, give roles and see email addresses |

- Nobody may do what the table doesn't give them. Not even an admin can change the ranking, or what's essential.
- Only a product lead can remove a ranked feature, since that changes the ranking. Nobody can remove an essential one.
- The engineer on duty for any open match may clear any tick, from any match's screen. Duty for a finished match only covers the features that it ticked off.
- Nobody is put on duty by someone else. Only an admin can take someone else off duty without taking over.

### The plan
- It never switches off an essential feature, or anything that one needs, however indirectly.
- It never leaves a feature on while something that it needs is off.
- It follows the ranking. A feature goes before its turn only because it needs one that's going.
- It stops as soon as the load fits. A load that equals the capacity fits.
- The crowd that it gives for a cut is the smallest that doesn't fit without that cut.
- It reports a shortfall exactly when the load doesn't fit with every possible cut made.
- With a match's cuts made, the load of all the open matches that are busy fits at every moment of its spell, or a shortfall is reported. That's for totals up to a billion.
- A match with no partners is planned for its own crowd and capacity.
- The duty desk's figures agree with the plan's whenever the same features are off.
- Whenever "Load now" gives a figure, it names each partner that has no count, in order. A count of 0 is a count.

### Ticks
- A feature has one real switch, so no two open matches disagree on whether it's off. Ticking off what's already off changes nothing, and clearing a feature clears every tick that was saved for it.
- A tick belongs to the match that made it. That match's card counts it, other screens say which match it's for, and clearing it goes in that match's log, whoever does it.
- Only its box changes a tick, by a click, a tap or Space. Reading or copying from the checklist never does.
- Nobody can tick off an essential feature, or anything that one needs.
- A feature is warned of exactly when it's on and any match has ticked off something that it needs, however indirectly.
- Working down the plan, or the list for switching back on, strands no feature at any switch, except within a circle.
- After full time, every feature that the match ticked off is listed to go back on. It's marked to wait while it's in the plan, reserve apart, of an open match that's counted or overlaps this one, and the first of those is named. It also waits while another match has off something that it needs.

### Full time
- Full time keeps the features and the ranking of that moment, and the plan's crowd, capacity and partners' names. Those and the match's figures then stay as they were, whatever is done to another match, and its switches can only go back on.
- "Full time for all" never finishes a match that its question didn't name. Those that it does finish all finish together, or none does, even if the server crashes. Each keeps exactly the plan that "Full time" would have kept for it at that moment.

### The records
- No person, feature or match is given a name that has only spaces and invisible characters, or that sets the direction of its text.
- No person is given another's name, and nor is a feature, whatever its capitals, spaces or invisible characters. Matches may share one.
- Saving a feature never drops a need that its form shows. Typing that's left under "Needs", other than spaces, stops the form at that field, even if it's a feature's whole name.
- A feature can't be removed while another needs it, or while it's switched off.
- A match can't be deleted while it has a tick of its own, while someone else is on duty for it, or once it has finished.
- Every change to a feature, the ranking, a match or a switch is in the history, which nobody can rewrite. So is every invitation, withdrawal, change of role, disabling and enabling, by name and never by address.

## Other rules
### Names
- A person's name has up to 100 characters, and a feature's or a match's up to 80. It's saved as typed, even if that's an email address, but without the characters that set the direction of text. A feature's also loses any white space at its ends.
- All white space counts as a space, and so does U+2800. The invisible characters are Unicode's default-ignorable ones, every other control or format character, and U+FFFC.
- An edit that leaves a name alone keeps it, even if it would now be refused. A feature whose name is changed at all needs one that no other has.

### People
- A name is taken while its account is active, disabled or only invited. An address that hasn't accepted can be invited again, under a free name or any spelling of its own.
- Each change to an account adds one line to the history, in the admin's name and in no match's log, and inviting again adds another. A refusal adds none, and nor does anything else that changes nothing, or an admin who is added from the settings.
- Someone who is disabled, or stops being an engineer, comes off duty for their open matches, with a line in each one's log.
- Several people may be product leads.

### Features and the ranking
- There can be up to 200 features, each needing up to 10 others. Features may need each other in a circle, and then go off together. None may need itself.
- A load is from 0.01 to 100,000 requests a second per 1,000 fans. Loads are worked out exactly, and shown rounded up to a whole request.
- A feature that nobody has ranked goes last, oldest first, and the plan says that it isn't ranked. One that stops being essential goes back to its old place, if it had one.
- The ranking screen points out a feature that goes off early with one that it needs.
- Until full time, a plan follows each change to the features and the ranking at once. An engineer's edit needs no approval, even if it alters what's cut.

### Matches and their partners
- A match's spell runs from kick-off for 1 to 1,440 whole minutes, or 120 by default, and excludes its end. Today's date and time play no part, so a match is open until its full time is called.
- Two open matches are partners if their spells overlap, or if both have been counted. Their order is by kick-off, and then oldest first.
- A match's own crowd is the expected one, or its latest count if that's larger. Its plan is for the busiest moment of its spell, adding up the own crowds of the open matches that are busy then. Its plan and its desk use the lowest capacity among it and its partners.
- Once a match is counted, "Load now" and "Due now" go by the total of all open matches' latest counts, and so does its plan if that's larger. Its desk shows that total if it has partners.
- "The crowd is larger than expected" goes by the match's own count. It gives the plan's total, as the table of finished matches does.
- A crowd or a capacity is at most a billion. A larger total counts as a billion, and the match's screen and card warn of that.
- The history says which of a match's or a feature's details an edit changed, and gives a kick-off in UTC. The line for a new match says how long it's busy, unless that's 120 minutes.

### Ticks and full time
- Ticks may come in any order and go beyond the plan. If a feature becomes essential while it's off, its tick stays, and every open match's screen asks for it to be switched back on.
- A warning names the ticked-off features that the broken one needs directly, or through features that are still on, in the order of the ranking. The broken one counts towards "Load now".
- Features are listed to go back on in the reverse of the order of cuts. That list and the warnings go by the features and the ranking as they are now, even after full time.
- The first screen, and each finished match's, has a reminder of what other finished matches have left off.
- "Full time for all" is offered when the engineer is on duty for at least two open matches with exactly this one's kick-off, and asks first, naming them oldest first. It passes over any that has since finished, been deleted, moved or left their duty, even the one whose screen asked. If none of those that are left is theirs, they're told so.
- Reopening asks first, since the plan that was kept is lost, and the match is planned afresh. Finished matches are otherwise kept for ever.
- Old data may have several ticks for one feature, and the earliest shows. A match that finished before matches had partners keeps its lone plan.
