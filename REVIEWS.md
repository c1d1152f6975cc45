# Reviews

Nothing below is still open. The four bugs are fixed, the hints name their fallback and every step,
and the dialogs give Undo's limit. The owner kept both rules about waiting as they are.

## 2027-01-08, of ad77fe9

Square brackets are a "Try these until one works" group.

**Tried.** In Chromium: the answer in 27 dealt rounds, odd round numbers, double clicks, dragging,
folding, replacing the errand and undoing that, two tabs, damaged and full storage, 99 cards in 49
nested groups, eight loans in one morning, a phone's width, and 17 runs of 120 random steps. By the
rules alone: waits with and without a knock, after the cow and up to ten, two pats, a false rumor,
and the forecasts and hints of rounds 2 and 999. No panic turned up, nor any wrong star or loan.

### Bugs, worst first

**1. The player's errand is lost for good, though the dialog said that Undo would bring it back.**
- Input: open two tabs. In the first, add Knock and Lend a hand to the first draft, and choose "Copy
  the baker's own errand" and "Show me". In the second, add a Never mind, and press Undo. Go back to
  the first, which was never left or reloaded.
- Right: the nine cards can be had back, or else the player was warned. They agreed to "It replaces
  yours, which Undo brings back until you leave the page."
- Seen: Undo is disabled in both tabs, and both have the baker's 37 cards. Nothing says that the
  nine are gone. The dialogs for clearing the cards and for the first draft make the same promise.

**2. After damage, a second tab wipes out the records that an open tab still has.**
- Input: win round 1 with the baker's errand and a Never mind, and reload. Cut the text that's saved
  under "rounds" off halfway. The tab shows the notice, and still "Record: 38 cards". Open a second
  tab, and choose "Next round" there.
- Right: the record stays. README.md says "A tab that had read them before they were damaged keeps
  them, and saves them again", and "Two tabs never lose or worsen each other's records".
- Seen: the first tab changes to "No record yet", and the save has no records.

**3. A neighbor who comes home while Pim waits for a door or a cow to answer is both seen and not.**
- Input: round 2, morning 1, where the parson is back at 7:30. Go to the parsonage; [Knock; Ask for
  news; Never mind]; Go to the bakery.
- Right: the comic shows Pim seeing the parson, or else he doesn't know of him. SPEC.md says that he
  knows only what he has seen or been told, and README.md called it proved that a panel shows each
  such fact.
- Seen: the parson is in none of the seven panels, yet "What Pim had to go on" says "He saw that
  Parson Quill was at the parsonage."
- Input: the same, with two "Go and find Parson Quill" cards in place of the Never mind.
- Right: the first of them works, since the parson is there and free, and Pim is said to see him.
- Seen: at 7:30, at the parson's door, it fails with "I've no idea where to look for Parson Quill."
  The second then works, also at 7:30. Farmer Dunn does the same in round 1, morning 4, with Go to
  the dairy; [Knock; Swap the eggs for butter; Borrow the butter; Ask for news; Go and find Farmer
  Dunn], and Pim is stranded beside him.

### For the owner to decide

README.md describes each of these, so they look deliberate.

- **Should a Wait with no Knock last until the neighbor is back?** TICKET.md asks for that, and
  mentions no Knock. In round 42, morning 2, with Go to the dairy; Wait for someone; Swap the eggs
  for butter; Go to the bakery; Hand over the butter, Pim gives up at 8:10 and gets no butter. The
  Knock costs a card toward the record, and keeps SPEC.md's rule on what he knows.
- **May a caption show a wait in vain of over an hour?** In round 1, morning 3, Go to the dairy;
  [Swap the eggs for butter; Wait for someone] gives "70 minutes pass. Nobody comes." Ten of those
  were spent on the cow, but it reads as breaking TICKET.md's first "Must hold".

## 2027-01-08, a second look, of 348dd1b

The code is the same as above, so those three bugs are still open.

**Tried.** In Chromium, where the first review didn't look: dark mode, high contrast, large and
small fonts, a phone on its side and at 320 pixels, scrolling 63 cards by finger, blocked storage,
the Back button after another tab's edits, Ctrl+Z after the focused button has gone, keys in
mid-drag, and the open account across sendings and rounds. Some 1,200 random edits, drags, folds
and undos all agreed with a separate model of the errand. In the 400 mornings of rounds 2 to 41, a
walk around the village had nobody and nothing cropped out of a panel. I also tried the goat with
butter, things left with her, a thing lent back and forth, and hints taken word for word. No panic
turned up, nor any wrong star or loan.

### Bug

**4. With a dark high-contrast theme, the card beside each absurdity can't be read.**
- Input: have Chromium emulate `forced-colors: active` and `prefers-color-scheme: dark`, which
  stands in for Windows' dark contrast themes. Send the first draft, and open morning 2.
- Right: "Hand over the bowl" beside the first absurdity, and "Borrow the butter" beside the other
  two. SPEC.md asks for the instruction that caused any absurdity to be highlighted beside it.
- Seen: each is a solid black bar on a yellow card. The two culprits aren't highlighted on the desk
  either. With a light contrast theme the words can be read, but the desk still has no highlight.
  Plain dark mode is fine. I didn't try Windows itself.

### For the owner to decide

- **Should a hint say that the knock will fail?** TICKET.md says that doing just what a dealt hint
  says earns the star. Round 2, morning 7 says "knock at the cottage to read the note, and go and
  find her". Go to the dairy; Fetch the bowl; Go to Mrs. Pell's cottage; Knock; Go and find Mrs.
  Pell strands Pim at 7:25, with no butter. It takes [Knock; Go and find Mrs. Pell], which the test
  of hints supplies by itself. 128 of those 400 hints are worded so, while a hint for a long wait
  does say "If the knock fails".
- **Should round 1's last hint name every step?** README.md promises that only of dealt hints. It
  says "Find the parson, fetch his goat, borrow his eggs". But "Go and find" fails with "no idea"
  unless Pim has knocked at the parsonage, and the eggs are refused unless the goat is handed over.
  It mentions neither, and each leaves him stranded.
- **May Undo forget?** The dialogs say that it brings your errand back "until you leave the page",
  but it keeps 1,000 steps, even in one tab. Add two cards to the first draft, copy the baker's
  errand, add a Never mind, and move that up and down 500 times. Undo then stops at 38 cards, and
  the nine are gone. Few players would go back so far, but a cure for bug 1 could cover this too.
