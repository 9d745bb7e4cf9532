# Reviews

All four bugs below have been mended, and so has question 3. The owner has settled the other seven questions, and README.md lists them as limits.

## 2027-01-08, of a577c99

Two bugs, both in names. I found no wrong plan, lost data or way round a role.

The examples use the tickets' features. Per 1,000 fans, Polls is 4, Feed 2, Chat 8.5 and Reactions 2.5, ranked in that order, and Scores is 3 and essential. Scores needs Feed, and Reactions needs Chat. Unless it says otherwise, a match kicks off at 15:00, is busy for 120 minutes, and expects 40,000 fans with a capacity of 1,000.

### What I tried
All of it was on the built server, with the page in Chromium.
- 440 random steps of ranking, needs (circles too), counts, ticks, both kinds of full time and reopening. After each, a match's screen agreed with a planner that I wrote separately.
- Three "Full time for all" calls at once for ten matches, with the server killed part-way, 25 times. All ten finished with the right crowd, or none did. 400 finished together and survived a restart, and 1,000 were refused, as README.md says.
- That question with Escape, with no network, and with a session that ends. Two engineers editing one match, a takeover while "Call full time?" is open, and quick clicks on a tick.
- Kick-offs from the year 1 to 20277, and at both changes of the clocks. Numbers with commas, spaces and too many decimals. Odd names, repeated invitations, and calls from a visitor.
- 400 matches and 200 features. With up to 3 needs each, screens took a second or less. With every feature needing the ten before it, they took up to 6 s, and a new count took 5 to 12 s to show. That was with four browsers running at once.

### Bugs
**1. Someone can still be given another person's name, with an invisible character.**
- Input: pat is the product lead. On People, Admin invites other@example.com as a product lead, named "pat" followed by U+FFF9. That account joins, and moves Chat before Polls.
- Right answer: the invitation is refused with "There's already someone called pat." NOTES.md says "Nobody is given someone else's name, whatever its capitals, spaces or invisible characters."
- What it did: it was accepted. The history shows "pat ranked Chat to go just before Polls" in just the same letters as the real pat's lines, and only the avatar's color differs. The invitation shows as "Admin invited pat as a product lead".
- "pat" with U+FFFC is accepted too, and is also drawn as "pat". So is "pat" with U+2800, which is drawn as "pat" and a space. U+2800 alone is accepted as a name, and is drawn as a blank.

**2. Two features can have names that read the same, and one can have no visible name.**
- Input: Chat exists. On Features, an engineer adds one named U+202E followed by "tahC", with a load of 1. She adds another whose whole name is a zero-width space, U+200B.
- Right answer: the checklist never has two switches that read "Chat", or one with no name, since the engineer on duty goes by the name to throw the real switch. NOTES.md says that each feature has its own name, and that invisible characters don't make a name different.
- What it did: both were saved. A match's checklist has two boxes labelled "Chat", and one with no name. The first also turns round the rest of its line in the history, figure included: "eve added 00.1 fo daol a htiw ,Chat".
- A feature named "Chat" with U+2800 is accepted too.

### For the owner to decide
Each of these follows a ticket, NOTES.md or README.md, but could hurt. The worst is first.
1. **Should it be possible to take back a count?** Derby is counted at 40,000, and is at 80%. By mistake, eve also counts next week's match, which has a capacity of 150. Derby now uses that capacity. She corrects the count to 0, and Derby still shows 534%, "Short by 50 req/s" and every cut due now. The mistaken match stays counted even through full time and reopening, so it has to be deleted and entered again.
2. **Should a feature wait for a match that starts as this one ends?** Derby at 15:00 and Cup at 17:00 each expect 70,000, and Cup isn't counted yet. At full time, Derby lists Chat, Reactions and Polls under "Switch back on", with no warning, though Cup's plan needs all three off. Following that list puts Cup at 140%, before any of Derby's lingering fans.
3. **Should "Load now" say that a partner hasn't been counted?** Derby and Cup both have 40,000 fans, and only Derby is counted. Its desk shows "80% of capacity" and no cut is due now, while the real load is 160%. The plan above it does say to switch off 3 features.
4. **The open question in NOTES.md has a cost.** eve is on duty for Derby and Cup, and sam for Shield. eve calls "Full time for all", and then sam calls full time. Shield keeps "The plan had 0 features off", though it was planned with 3 off. That's the spoiled record that the ticket set out to end.
5. **Should an engineer be able to rename an essential feature?** eve swaps the names of Scores and Polls. A match of 55,000 then says to switch off "Scores", and lists "Polls" as essential. You've settled that edits need no approval, and the history does show these.

## 2027-01-08, a second review, of f3990ff

Two more bugs, both in how the page takes input. The first leads to a plan that cuts what an essential feature needs. The code is the same as in the review above, so its bugs and questions stand, and the numbers here follow on from them. The examples use the same features and matches.

### What I tried
I looked where the first review didn't, on the built server, with the page in Chromium. Only the first of these found a bug.
- Filling in the forms by keyboard and by mouse, and selecting text on the checklist.
- Numbers typed in German, French and Arabic browsers. One that could be read two ways is refused.
- Unsaved typing through a reload, Back and a move to another match. Two engineers changing one feature's needs, and Back while a question is open.
- Dragging in the ranking while it's changed elsewhere, and on a slow network.
- Inviting taken and odd addresses, and using a link that was replaced, disabled or withdrawn. Demoting and disabling someone whose screens are open, two admins disabling each other at once, and restarts with other values of ADMIN_EMAIL.
- Ten matches in ten tabs of one browser, and ticks during a 50-second outage. The page said that those weren't saved, and the boxes went back.
- 200 features near the largest load, with crowds and capacities at both limits. Every cut's crowd and saving on the screen agreed with exact arithmetic.
- Paging the history while it grows, after 240 counts from four callers at once. A phone's width, the print style and made-up addresses.
- A second server on the same data, and a data file that's damaged, missing or cut short. The server refuses to start, except that a file cut short after a kill opens without its later changes. That's the store's own recovery from a crash, so I didn't count it.

### Bugs
**3. A need that's typed in the form is dropped without a word, and the plan then cuts it.**
- Input: Polls, Feed, Chat and Reactions exist and are ranked. eve clicks "Add a feature", and types "Scores", Tab, "3", Tab, "Feed", Tab, "flagctl off scores", Enter. Just before Enter, "Needs" reads "Feed", and looks like the other filled fields. pat marks Scores as essential, and Derby expects 70,000.
- Right answer: Scores is saved as needing Feed, or the form stays open and says that Feed hasn't been chosen. SPEC.md has engineers enter what a feature depends on, and says that the plan "never cuts an essential feature or anything one needs". Derby should cut Polls, Reactions and Chat.
- What it did: the form closed with no message, and Scores was saved with no needs. The only sign is a dash in the table's "Needs" column. Derby says "Switch off 2 features and the load fits", and they're Polls and **Feed**. eve can tick off Feed, and nothing warns that Scores is broken.
- It's the same with the Save button, and when editing. Open Scores, type "Feed" under "Needs" and click Save: the form closes, and nothing has changed. The need is saved if it's clicked in the list, or if Enter is pressed while still in that field.

**4. Selecting a switch's instructions, to copy them, ticks the switch off or clears its tick.**
- Input: Polls' "How to switch it off" is "flagctl set polls_enabled false". Derby is counted at 55,000, so it's at 110% and Polls is due now. eve, who is on duty, triple-clicks that line on the checklist to copy it.
- Right answer: the line is selected, and no tick changes. NOTES.md says that a tick records what someone did, and README.md that it should be deliberate. She hasn't thrown the switch yet.
- What it did: the line was selected, and Polls was ticked off. "Due now" went, "Load now" fell to 88%, and the log says "eve switched off Polls". That happened three times out of three. She can see the tick and undo it, but everyone else is shown it meanwhile, and the log keeps it.
- It also undoes a real tick. With Polls ticked off for Derby, sam triple-clicks the line on Cup's screen, where he's on duty. Polls ends up shown as on, and the history gains three false lines, starting with "sam switched Polls back on" in Derby's log. Dragging across the text changes nothing.

### For the owner to decide
Each of these follows a ticket or NOTES.md, but could hurt. The worst is first.

6. **Should full time keep the plan for the largest count?** Derby expects 40,000 and is counted at 70,000, so eve makes all three cuts. As fans leave she counts 30,000, and then calls full time. Derby keeps "The plan had 0 features off" and "Nothing needs to go off", for 40,000 fans. So counting to the end spoils the record of just the matches that outgrew their plan.
7. **Should reopening a match bring its old count back?** Today's match is counted at 40,000, and is at 80%. sam reopens last week's Derby, whose last count was 30,000. Today's desk at once shows 140%, with both cuts due now. "Reopen this match?" warns only of losing Derby's own plan.
8. **Should the table of finished matches keep who was on duty at full time?** eve runs Derby and calls full time. sam takes over to switch things back on, and the table then gives sam as on duty for Derby. When he goes off duty it gives nobody. Only the log still shows that it was eve.
