# Notes

## Open questions
The brief doesn't settle this. It says what the app does until the owner decides.

- **Do matches that overlap share their servers?** Each match is planned alone, so enter a busy afternoon as one match, with the whole crowd. "Load now" and the warnings only go by this match's ticks. So if someone switches a feature on for one match while another has it ticked off, the other's desk shows too low a load. The list for switching back on never asks for that, unless the feature has to stay on. The alternative is one tick for each real switch, shared by all matches.

## Rules that must always hold
### Who may do what
| Person | May |
|-|-|
| A visitor | See nothing. People join only by invitation |
| A viewer | See every feature, the ranking, every plan and the history, and change none of them |
| An engineer | Also enter features and matches, and go on duty for a match |
| The engineer on duty | Also tick that match's switches, count its crowd and call full time |
| A product lead | See what a viewer does, rank the features and mark them as essential |
| An admin | Do what an engineer does, invite people, give roles and see email addresses |

- Only a product lead can change the ranking, or what's essential. Not even an admin can.
- Only an engineer can enter a feature's load and what it needs, or change a match.
- Only a product lead can remove a ranked feature, since that changes the ranking. Nobody can remove an essential one.
- Only the engineer on duty can count the crowd or tick a switch, and the tick is in their own name.
- Nobody is put on duty by someone else. Only an admin can take someone else off duty without taking over.

### The plan
- It never switches off an essential feature, or anything that one needs, however indirectly.
- It never leaves a feature on while something that it needs is off.
- It follows the ranking. A feature goes before its turn only because it needs one that's going.
- It stops as soon as the load fits. A load that equals the capacity fits.
- The crowd that it gives for a cut is the smallest that doesn't fit without that cut.
- It reports a shortfall exactly when the load doesn't fit with every possible cut made.
- Working down the plan, or the list for switching back on, strands no feature at any switch, except within a circle.
- After full time, every feature that's off is listed to go back on. It's marked to wait while an unfinished match is counting on it or one of its needs being off, or while only another match can switch on what it needs.
- A feature is warned of exactly when it's on and this match has ticked off something that it needs, however indirectly.
- The duty desk's figures agree with the plan's whenever the same features are off.

### The records
- Nobody is given someone else's name, whatever its capitals, spaces or invisible characters.
- Nobody can tick off an essential feature, or anything that one needs.
- A feature can't be removed while another needs it, or while it's switched off.
- A match can't be deleted while it has a feature switched off, or while someone else is on duty for it.
- Full time keeps the features and the ranking of that moment.
- After full time a match's figures and plan stay as they were, and its switches can only go back on.
- Every change to a feature, the ranking, a match or a switch is in the history, which nobody can rewrite.
- Every invitation, withdrawal, change of role, disabling and enabling is in the history, and only admins see email addresses.

## Other rules
- People's names are compared as features' names are. A name is taken whether its account is active, disabled or only invited, and withdrawing an invitation frees it.
- A person's name is saved without any invisible characters that set the direction of text, since those could have "tap" drawn as "pat". Everyone sees it otherwise as it was typed, even if that's an email address.
- An address that hasn't accepted can be invited again, under its own name or a free one.
- An invitation, a withdrawal, a change of role, a disabling or an enabling adds one line in the admin's name, and inviting again adds another. Anything else that changes nothing adds none, and nor does a refusal or an admin who is added from the settings.
- Those lines give names and no addresses, and are in no match's log. Taking someone off duty has its own line, which is in that match's log.
- Two accounts that were saved with one name both keep it, and work as any others do.
- There can be up to 200 features, each with its own name, and each needing up to 10 others. Capitals, extra spaces and invisible characters don't make a name different.
- Load is in requests a second, for both features and capacity.
- A load is from 0.01 to 100,000 requests a second per 1,000 fans. A crowd or a capacity is at most a billion.
- Loads are worked out exactly, and shown rounded up to a whole request.
- A feature that nobody has ranked goes last, oldest first, and the plan says that it isn't ranked.
- A feature that fans value goes off early with one that it needs. The ranking screen points that out to the product lead.
- An engineer's edit needs no approval, even if it alters what's cut. The history shows it.
- Features may need each other in a circle, and then go off together. None may need itself.
- A feature that stops being essential goes back to its old place in the ranking, if it had one.
- Until full time, a plan follows each change to the features and the ranking at once.
- A plan is for the expected crowd, or for the latest count if that's larger.
- A tick records what someone did, and doesn't work the real switch. So ticks may come in any order and go beyond the plan.
- A warning names the ticked-off features that the broken one needs directly, or through features that are still on, in the order of the ranking. "Load now" still counts a broken feature.
- If a feature becomes essential while it's off, its tick stays, and that match's screen asks for it to be switched back on.
- Any engineer may take over duty. Someone who is disabled, or stops being an engineer, comes off duty for their open matches.
- Features are listed to go back on in the reverse of the order of cuts. That list and the warnings go by the features and the ranking as they are now, even after full time.
- A match stays open past its kick-off until full time is called, and the engineer on duty can reopen it. A kick-off may be in the past.
- Reopening asks first, since the plan that was kept at full time is then lost. Cancelling changes nothing.
- A match that has finished can't be deleted. Finished matches are kept for ever, with no cap.
- The history says which of a match's or a feature's details an edit changed. It gives a kick-off in UTC.
- Several people may be product leads. Admins choose them, and nobody approves that.
