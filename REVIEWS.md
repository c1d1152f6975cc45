# Reviews

## 2027-01-08, of ad77fe9

Square brackets are a "Try these until one works" group.

**Tried.** In Chromium: the answer in 27 dealt rounds, odd round numbers, double clicks, dragging,
folding, replacing the errand and undoing that, two tabs, damaged and full storage, 99 cards in 49
nested groups, eight loans in one morning, a phone's width, and 17 runs of 120 random steps. By the
rules alone: waits with and without a knock, after the cow and up to ten, two pats, a false rumor,
and the forecasts and hints of rounds 2 and 999. No panic turned up, nor any wrong star or loan.

### Bugs, worst first

**1. The player's errand is lost for good, though the dialog said that Undo would bring it back.**
- Input: open two tabs. In the first, add Knock and Lend a hand to the first draft, and choose "Copy
  the baker's own errand" and "Show me". In the second, add a Never mind, and press Undo. Go back to
  the first, which was never left or reloaded.
- Right: the nine cards can be had back, or else the player was warned. They agreed to "It replaces
  yours, which Undo brings back until you leave the page."
- Seen: Undo is disabled in both tabs, and both have the baker's 37 cards. Nothing says that the
  nine are gone. The dialogs for clearing the cards and for the first draft make the same promise.

**2. After damage, a second tab wipes out the records that an open tab still has.**
- Input: win round 1 with the baker's errand and a Never mind, and reload. Cut the text that's saved
  under "rounds" off halfway. The tab shows the notice, and still "Record: 38 cards". Open a second
  tab, and choose "Next round" there.
- Right: the record stays. README.md says "A tab that had read them before they were damaged keeps
  them, and saves them again", and "Two tabs never lose or worsen each other's records".
- Seen: the first tab changes to "No record yet", and the save has no records.

**3. A neighbor who comes home while Pim waits for a door or a cow to answer is both seen and not.**
- Input: round 2, morning 1, where the parson is back at 7:30. Go to the parsonage; [Knock; Ask for
  news; Never mind]; Go to the bakery.
- Right: the comic shows Pim seeing the parson, or else he doesn't know of him. SPEC.md says that he
  knows only what he has seen or been told, and README.md called it proved that a panel shows each
  such fact.
- Seen: the parson is in none of the seven panels, yet "What Pim had to go on" says "He saw that
  Parson Quill was at the parsonage."
- Input: the same, with two "Go and find Parson Quill" cards in place of the Never mind.
- Right: the first of them works, since the parson is there and free, and Pim is said to see him.
- Seen: at 7:30, at the parson's door, it fails with "I've no idea where to look for Parson Quill."
  The second then works, also at 7:30. Farmer Dunn does the same in round 1, morning 4, with Go to
  the dairy; [Knock; Swap the eggs for butter; Borrow the butter; Ask for news; Go and find Farmer
  Dunn], and Pim is stranded beside him.

### For the owner to decide

README.md describes each of these, so they look deliberate.

- **Should a Wait with no Knock last until the neighbor is back?** TICKET.md asks for that, and
  mentions no Knock. In round 42, morning 2, with Go to the dairy; Wait for someone; Swap the eggs
  for butter; Go to the bakery; Hand over the butter, Pim gives up at 8:10 and gets no butter. The
  Knock costs a card toward the record, and keeps SPEC.md's rule on what he knows.
- **May a caption show a wait in vain of over an hour?** In round 1, morning 3, Go to the dairy;
  [Swap the eggs for butter; Wait for someone] gives "70 minutes pass. Nobody comes." Ten of those
  were spent on the cow, but it reads as breaking TICKET.md's first "Must hold".
