# Reviews

## January 9, 2027, at e07f9c2

One bug, which is rare, and one blemish. Nothing was found wrong in the rules, the scores, Finish, replays or links. Dunes are March 1, 2027's Dawn, with nothing saved, unless another is named.

### Bugs

1. **After one failed save, a tab can stop saving for good, and doesn't say so again.**
   - *Input.* Drop on D5. Fill the site's local storage with other keys, and drop on C3. The page says "Your changes couldn't be saved on this device." Dismiss that, and remove the other keys. In a second tab, open Noon and drop on C3, which is saved. Back in the first tab, drop on A1, D5 and B2, and reload.
   - *Right answer.* Dawn is finished, with Best 339 and three stars. There was room for those drops, and README.md says that progress is kept in your browser. That's what happens if the second tab is left out. Failing that, the page should say that it still isn't saving.
   - *What it did.* It showed the card for 339 with no warning. After the reload, Dawn had only D5, with Best 186 and one star. Other dunes go the same way: with the second tab closed, a whole game of 307 on Dusk was lost too. Nor did the first tab show the second's drop on Noon.

2. **In the narrowest desktop window, Today and the sound button overlap.** It's only a blemish.
   - *Input.* A window 320 px wide with a scroll bar, on an earlier day with a long date, such as ?game=328-dawn-a on December 30, 2027.
   - *Right answer.* The two keep clear of each other, as masthead.tests asks at every width.
   - *What it did.* They overlap by 9 px. They're clear from 336 px up, and on a phone at 320.

### For the owner to decide

All of these were seen, and README.md allows them.

- **Finish often doesn't use the lowest stack, as its ticket asks.** A letter passes over a stack where it would make a word, which happened in 32% of 175,200 trial finishes. After B1, the letters go on D1, A2, D3 and A3. The ticket's own rule would boom a word or leave it showing, so this looks like the best choice, but it's still unconfirmed.
- **A save that's cut short loses every day's stars and the streak, without a word,** even those of the records that are whole. The old text is kept as "progress.unread", but the page offers no way to get it back.
- **A browser that's killed loses recent play.** Killed two seconds after a game of 339, it came back with one drop and Best 186.
- **Play from here replaces the game under way, and Undo doesn't bring that back,** though it does after Reset. Play D5 and C3, Reset, and play A2, A2, A1 and B1. After Watch best, Next drop and Play from here, those four drops are gone.
- **A mended streak is only counted up to the day that's open.** With stars on February 27 and March 1, winning one on February 28 says "That's 2 days in a row with a star.", though the run is now three.
- **Some real words show and don't boom.** B2 on January 9's Noon leaves SIS in row 2, and A1 on January 1's Noon leaves DOC in row 5. TAT, ETA, PIC and TEMP aren't in the list either.

### What was tried

- The built site in Chromium, by mouse, touch and keys. In 1,395 random steps on 31 dunes, a laptop's tab and a phone's took turns at drops, Undo, Reset, Hint, Finish, replays, Play from here and reloads. Their stacks, words, scores, Best, letter totals and previewed points always matched a separate version of the rules, written for this review.
- Every deal for ten years, of which the slowest took 40 ms in a native build. In the 175,200 finishes, on every dune of 2027, none changed the score, toppled a stack or stopped short.
- Odd and huge links, damaged saves, storage that's full or blocked, coming back to a tab by the browser's Back, Finish after midnight, double clicks on the result card, Caps Lock, and eight browser languages.
- Eighteen of the widest previews that were found in 2027, at both phone sizes, with and without a friend's score. The header at widths from 320 to 1920, and six heights.

Not tried: a real phone, another browser, the sound or a screen reader.
