# Reviews

## January 9, 2027, at e07f9c2

One bug, which is rare, and one blemish. Nothing was found wrong in the rules, the scores, Finish, replays or links. Dunes are March 1, 2027's Dawn, with nothing saved, unless another is named.

### Bugs

1. **After one failed save, a tab can stop saving for good, and doesn't say so again.**
   - *Input.* Drop on D5. Fill the site's local storage with other keys, and drop on C3. The page says "Your changes couldn't be saved on this device." Dismiss that, and remove the other keys. In a second tab, open Noon and drop on C3, which is saved. Back in the first tab, drop on A1, D5 and B2, and reload.
   - *Right answer.* Dawn is finished, with Best 339 and three stars. There was room for those drops, and README.md says that progress is kept in your browser. That's what happens if the second tab is left out. Failing that, the page should say that it still isn't saving.
   - *What it did.* It showed the card for 339 with no warning. After the reload, Dawn had only D5, with Best 186 and one star. Other dunes go the same way: with the second tab closed, a whole game of 307 on Dusk was lost too. Nor did the first tab show the second's drop on Noon.

2. **In the narrowest desktop window, Today and the sound button overlap.** It's only a blemish.
   - *Input.* A window 320 px wide with a scroll bar, on an earlier day with a long date, such as ?game=328-dawn-a on December 30, 2027.
   - *Right answer.* The two keep clear of each other, as masthead.tests asks at every width.
   - *What it did.* They overlap by 9 px. They're clear from 336 px up, and on a phone at 320.

### For the owner to decide

All of these were seen, and README.md allows them.

- **Finish often doesn't use the lowest stack, as its ticket asks.** A letter passes over a stack where it would make a word, which happened in 32% of 175,200 trial finishes. After B1, the letters go on D1, A2, D3 and A3. The ticket's own rule would boom a word or leave it showing, so this looks like the best choice, but it's still unconfirmed.
- **A save that's cut short loses every day's stars and the streak, without a word,** even those of the records that are whole. The old text is kept as "progress.unread", but the page offers no way to get it back.
- **A browser that's killed loses recent play.** Killed two seconds after a game of 339, it came back with one drop and Best 186.
- **Play from here replaces the game under way, and Undo doesn't bring that back,** though it does after Reset. Play D5 and C3, Reset, and play A2, A2, A1 and B1. After Watch best, Next drop and Play from here, those four drops are gone.
- **A mended streak is only counted up to the day that's open.** With stars on February 27 and March 1, winning one on February 28 says "That's 2 days in a row with a star.", though the run is now three.
- **Some real words show and don't boom.** B2 on January 9's Noon leaves SIS in row 2, and A1 on January 1's Noon leaves DOC in row 5. TAT, ETA, PIC and TEMP aren't in the list either.

### What was tried

- The built site in Chromium, by mouse, touch and keys. In 1,395 random steps on 31 dunes, a laptop's tab and a phone's took turns at drops, Undo, Reset, Hint, Finish, replays, Play from here and reloads. Their stacks, words, scores, Best, letter totals and previewed points always matched a separate version of the rules, written for this review.
- Every deal for ten years, of which the slowest took 40 ms in a native build. In the 175,200 finishes, on every dune of 2027, none changed the score, toppled a stack or stopped short.
- Odd and huge links, damaged saves, storage that's full or blocked, coming back to a tab by the browser's Back, Finish after midnight, double clicks on the result card, Caps Lock, and eight browser languages.
- Eighteen of the widest previews that were found in 2027, at both phone sizes, with and without a friend's score. The header at widths from 320 to 1920, and six heights.

Not tried: a real phone, another browser, the sound or a screen reader.

## January 9, 2027, a second look, at 7f5e21e

One new bug, which loses nothing. The code hasn't changed since the review above, so its two are still open. Dunes are March 1, 2027's Dawn, with nothing saved, unless another is named.

### Bugs

1. **The dune vanishes when the browser restarts its graphics.** That can follow a driver's reset, or a phone taking back memory.
   - *Input.* In Chromium with an accelerated canvas, at 390 by 664 with touch, drop on D5 and let it settle. Then end the GPU process. This review did that with DevTools' `Browser.crashGpuProcess`, and the flags `--enable-gpu --use-gl=angle --use-angle=swiftshader --enable-unsafe-swiftshader --ignore-gpu-blocklist --enable-gpu-rasterization`.
   - *Right answer.* The dune is drawn again once the browser gives the canvas back, since it's the thing that you play on.
   - *What it did.* The canvas got `contextlost` and `contextrestored`, and the rest of the page came back. Half a minute later there was only desert where the dune had been, with no message. Tapping the unseen C3 brought it back. In a replay at 1280 by 800, pointing and clicking there didn't.

### For the owner to decide

All of these were seen, and README.md doesn't rule them out.

- **A challenge can be refused for hours across time zones.** At 8 a.m. on March 2 in Sydney, the day is No. 61. In New York at that moment, ?game=61-dawn-m gets "That dune hasn't come yet.", and will for eight more hours. The page doesn't say when to try again.
- **The clue asks for a Reset when the next drop would uncover the word.** After A1 it says "Reset, and your first drop can do it, in row 4.", but D4 then booms RUINS, for 222 points against the 186 of D5 as a first drop. In 2027, 301 of the 365 Dawns can be uncovered by a second drop after a first that missed.
- **A key that's pressed once too often loses the game that Undo would bring back.** Enter twice on Try again drops a letter on C3, which ends the offer. Holding U after a Reset brings the game back, and then undoes all of it. Best and the best game stay, and a double click on Try again is safe.
- **A tab that's still running a version from before best games erases them, on other dunes too.** Leave one from b08c8f8 open on Noon. In the present version, play the 339 and Reset. After one drop in the old tab, Dawn still has Best 339, but Watch best is gone. It only matters if that version was published.
- **The released site is a blank page unless it's at the top of its host.** That's Stet's default, but README.md doesn't say so. It was tried under /dune/.

### What was tried

- All 1,095 dunes of 2027 in the released page, each with a five-drop game. The deals matched the native build's, and the games matched a separate version of the rules. Builds from before Finish (0dfbf3f) and before best games (b08c8f8) played them all the same. The first version (69e5b71) differs only from April 1, when the longer word list begins.
- 2,652 random steps by mouse, touch and keys, with resizing and with less motion, of which 413 ended in the middle of an animation. Whenever the dune was still, the letters painted on the canvas and both of the mirage's pictures were right. The totals always added up, and nothing panicked.
- What lies under a second click on most buttons, at six sizes. The wordiest result card on five small screens. Dark mode, forced colors, a large default font and the accessibility tree. Shortcuts with the help open, and with Ctrl, Alt or Meta.
- The sound's levels, which peaked at 0.39 of full scale, and muting across a reload. Copy result on a page without HTTPS.
- Six time zones, with midnight at a clock change, a new year and a leap day. A tab frozen during a drop, storage cleared during one, and ten years of saves, where Undo took 0.1 s.
- Drops in two tabs at once. Timed for the same millisecond, one of the two was lost, but 50 ms apart both were kept, so a player is unlikely to meet it.

Not tried: a real phone, another browser, a screen reader, or listening to the sound.
