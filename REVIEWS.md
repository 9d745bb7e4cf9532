# Reviews

## 2027-01-08, of a577c99

Two bugs, both in names. I found no wrong plan, lost data or way round a role.

The examples use the tickets' features. Per 1,000 fans, Polls is 4, Feed 2, Chat 8.5 and Reactions 2.5, ranked in that order, and Scores is 3 and essential. Scores needs Feed, and Reactions needs Chat. Unless it says otherwise, a match kicks off at 15:00, is busy for 120 minutes, and expects 40,000 fans with a capacity of 1,000.

### What I tried
All of it was on the built server, with the page in Chromium.
- 440 random steps of ranking, needs (circles too), counts, ticks, both kinds of full time and reopening. After each, a match's screen agreed with a planner that I wrote separately.
- Three "Full time for all" calls at once for ten matches, with the server killed part-way, 25 times. All ten finished with the right crowd, or none did. 400 finished together and survived a restart, and 1,000 were refused, as README.md says.
- That question with Escape, with no network, and with a session that ends. Two engineers editing one match, a takeover while "Call full time?" is open, and quick clicks on a tick.
- Kick-offs from the year 1 to 20277, and at both changes of the clocks. Numbers with commas, spaces and too many decimals. Odd names, repeated invitations, and calls from a visitor.
- 400 matches and 200 features. With up to 3 needs each, screens took a second or less. With every feature needing the ten before it, they took up to 6 s, and a new count took 5 to 12 s to show. That was with four browsers running at once.

### Bugs
**1. Someone can still be given another person's name, with an invisible character.**
- Input: pat is the product lead. On People, Admin invites other@example.com as a product lead, named "pat" followed by U+FFF9. That account joins, and moves Chat before Polls.
- Right answer: the invitation is refused with "There's already someone called pat." NOTES.md says "Nobody is given someone else's name, whatever its capitals, spaces or invisible characters."
- What it did: it was accepted. The history shows "pat ranked Chat to go just before Polls" in just the same letters as the real pat's lines, and only the avatar's color differs. The invitation shows as "Admin invited pat as a product lead".
- "pat" with U+FFFC is accepted too, and is also drawn as "pat". So is "pat" with U+2800, which is drawn as "pat" and a space. U+2800 alone is accepted as a name, and is drawn as a blank.

**2. Two features can have names that read the same, and one can have no visible name.**
- Input: Chat exists. On Features, an engineer adds one named U+202E followed by "tahC", with a load of 1. She adds another whose whole name is a zero-width space, U+200B.
- Right answer: the checklist never has two switches that read "Chat", or one with no name, since the engineer on duty goes by the name to throw the real switch. NOTES.md says that each feature has its own name, and that invisible characters don't make a name different.
- What it did: both were saved. A match's checklist has two boxes labelled "Chat", and one with no name. The first also turns round the rest of its line in the history, figure included: "eve added 00.1 fo daol a htiw ,Chat".
- A feature named "Chat" with U+2800 is accepted too.

### For the owner to decide
Each of these follows a ticket, NOTES.md or README.md, but could hurt. The worst is first.
1. **Should it be possible to take back a count?** Derby is counted at 40,000, and is at 80%. By mistake, eve also counts next week's match, which has a capacity of 150. Derby now uses that capacity. She corrects the count to 0, and Derby still shows 534%, "Short by 50 req/s" and every cut due now. The mistaken match stays counted even through full time and reopening, so it has to be deleted and entered again.
2. **Should a feature wait for a match that starts as this one ends?** Derby at 15:00 and Cup at 17:00 each expect 70,000, and Cup isn't counted yet. At full time, Derby lists Chat, Reactions and Polls under "Switch back on", with no warning, though Cup's plan needs all three off. Following that list puts Cup at 140%, before any of Derby's lingering fans.
3. **Should "Load now" say that a partner hasn't been counted?** Derby and Cup both have 40,000 fans, and only Derby is counted. Its desk shows "80% of capacity" and no cut is due now, while the real load is 160%. The plan above it does say to switch off 3 features.
4. **The open question in NOTES.md has a cost.** eve is on duty for Derby and Cup, and sam for Shield. eve calls "Full time for all", and then sam calls full time. Shield keeps "The plan had 0 features off", though it was planned with 3 off. That's the spoiled record that the ticket set out to end.
5. **Should an engineer be able to rename an essential feature?** eve swaps the names of Scores and Polls. A match of 55,000 then says to switch off "Scores", and lists "Polls" as essential. You've settled that edits need no approval, and the history does show these.
