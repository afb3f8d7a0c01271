# The Booming Dune

The Booming Dune is a daily puzzle for people who enjoy chain reactions. You drop letters onto stacks of sand until they topple, and the avalanches spell words, which boom and blow away. It's a web page with no server, and it keeps your progress in your browser.

## Start it

It's written in Stet, whose web pages are experimental, and it has only been tried in Chromium. With Stet and Node 22.15 or later, run this in the project's folder:

    stet run --watch

Then open <http://127.0.0.1:8080> for today's puzzle, or try this first game.

1. Open <http://127.0.0.1:8080/?game=1-dawn-h>. That's a friend's challenge on the very first dune, January 1, 2027's Dawn, and the page says "Your friend scored 260".
2. Point at C2, which is in column C and row 2. The *mirage* previews the drop: "8 topples, 10 off the edge, 260 points", for OASIS, BOOM, SIT and CAN.
3. Click there to drop the R. Once the sand has settled, your score and your Best are 260, and you have a star for booming the buried word, OASIS.
4. Play your other four letters, or choose Finish to put them away and see the result card.

## How to play

Each day has three dunes, Dawn, Noon and Dusk, and you get five letters for each. A dune has three stars to win: one for booming its buried word, one for booming five words, and one for matching the score of the fox, who has played it before you. Your Best is your highest score on that dune. Earlier days stay open.

Point at a stack to see the mirage, and click to drop. On a touch screen, tap once to preview and again to drop. With a keyboard, Tab to the dune, aim with the arrows, and drop with Enter or Space. Undo and Reset are free, and Hint shows you the fox's tracks.

## The rules

### A drop

- The dune is five cells by five. Only the top letter of a stack counts, and the next letter can go on any cell.
- A stack of four topples. Its letters leave from the top down, one to each neighbor, in the order that's shown beside the dune. A letter with no neighbor to go to falls off the edge. Stacks that fill at the same time topple in reading order.
- When nothing is left to topple, each row and column is read, rightward or downward, for a word of three to five letters. A line gives only its longest word, or the first of two that are as long.
- A line with a word booms, and **all** of its top letters blow away. The word's letters are scored, and the others go off the edge. A letter in two crossing words counts for both, but leaves once. If that uncovers another word, it booms as an echo.
- A word scores 10, 30 or 60 by its length, plus 1 for each topple in that drop. The first echo counts double, the next triple, and so on.
- The words are those in site/src/words.txt. That list has about 6,300 and was written by hand, so it lacks some real ones. Dunes from April 1, 2027 are dealt and played with ten more: AYE, BETA, FAR, GAB, GAY, GOO, LEE, NUB, SPAM and SYNC. The dune's own date decides, whenever it's played.

### The buried word

- Five turquoise gems carry its letters, but it counts whichever tiles spell it. It adds 100 points each time that it booms, and an echo doesn't multiply those.
- The clue says how many drops from the start can uncover it, and asks for a Reset once you've made that many. Once a gem is gone, the clue says whether a plain tile with its letter is left.

### Undo, Reset and Hint

- Undo takes back one drop, and is disabled if there's nothing to take back. After Reset or Try again, it offers, once, to bring back the whole game.
- A hint marks the dune for good, unless the dune already has all three stars. The mark adds "(with hints)" to the dune's score in a copied result or a challenge.
- A drop, Play from here, opening another dune or day, and a reload each end both the offer and a hint that's up. Finish ends a hint too. Another tab's play on this dune ends the offer, though while your own game there is unsaved, only a new Best or star does. No other move ends either.

### Finish

- Finish lays the letters that are left on the dune, in their order, and brings up the result card straight away. A drop that's still playing out counts in full.
- Each letter goes on the lowest stack **where it makes no word**, since a word that shows has to boom. An empty cell is lowest of all, and a tie goes to the first in reading order. In the game above, the E passes over B1, where it would spell BEEN, and goes on E1.
- So a letter only topples a stack if every lower one would make a word. If it would make a word on all 25, Finish stops there, and leaves the rest to you.
- Finish never changes your score, words, stars, Best, best game or hint mark. The laid letters are ordinary drops, so they're saved, and Undo takes them back one at a time.
- It's disabled before your first drop, and after your last, even while that's playing out.

### Days and streaks

- The day changes at your own midnight, and a game that's open stays open.
- A streak is a run of days that each have a star. Days that are played late count, so a broken streak can be mended. The result card counts the whole run that the open day belongs to, after it as well as before, if that's two days or more.

### The best game and replays

- Each dune keeps the drops that made its Best, finished or not, up to the last one that scored. Only a higher score replaces them, from any tab.
- Watch best opens them as a replay on the fresh dune, labeled "Your best game". Next drop plays one drop out, and Back takes one back at once. Close or Escape returns to your game, and opening another dune or day closes the replay too.
- In a replay, the dune, letters, score, words, clue and letter totals are the replay's, whatever another tab plays, while Best and the stars are yours. The mirage previews the next drop, a hint is hidden, and there's no result card. A click on a stack only skips to a drop's end, and Undo, Reset, Hint and Finish do nothing.
- In your own replay, after at least one drop, Play from here makes the drops so far your game, counting one that's still playing out. Undo doesn't bring back the game that they replace.
- Watching a replay or opening a link never changes your drops, Best, best game, stars or streak.

### Challenges

- Challenge a friend, on the result card and in your own replay, copies a line such as "Beat my 260 on The Booming Dune No. 1, Dawn: http://127.0.0.1:8080/?game=1-dawn-h". It's for your best game at that moment, even if another tab has bettered the one that you're watching. The address is the page's, without its own query or fragment, and the letters a to y name the cells in reading order.
- A link opens its day and dune, with your own game as you left it. The friend's score is worked out from the link's drops and shows on that dune alone, where the result card compares it with the game under way. It isn't saved, but a reload opens the link again.
- You can watch all of the link's drops as a replay, labeled "Your friend's game". That marks the dune as a hint does.
- A link's game is a day's number with no sign or leading zero, a dune and one to five cells, in lower case. Any other gets "That link doesn't hold a game.", and one for a day after your own today gets "That dune hasn't come yet." Either way, today opens as usual. Other parts of the query are ignored.

## Rules for odd cases

### Clicks, keys and screens

- Two separate clicks on a stack drop two letters, but a click while a drop is playing out only skips to its end.
- U, R, H and F are the keys for Undo, Reset, Hint and Finish. Holding U, or Enter on Undo, counts as one press.
- After you press Try again by key, the keys go on from C3. Enter or Space drops nothing for half a second, and nor does one that's held from then.
- On a phone, at 390 by 664 or 844 by 390, the goals, the dune, the next letter, Undo, Finish, any friend's score and the mirage's words and points are in view together. A preview of more than six words lists five there, and counts the rest. The mirage's two pictures may need scrolling, and so may a smaller screen. On a phone or a tablet, a replay's buttons take the goals' place.
- If the browser restarts its graphics, the dune comes back by itself as it was, in your game or a replay, with any preview.
- If the clock is set back to before the open day, Previous day and Today both open today. The later days' progress is kept for when they come.

### Damaged and older saves

- If one dune's saved record is damaged, only that dune starts afresh. If the save can't be read at all, they all do. The page says nothing of it, but keeps the old text in storage, as "progress.replaced" or "progress.unread".
- If a save has a Best without readable drops that score it, Best stays, and the first game to equal or beat it is kept, counting the one under way. Until then, there's nothing to watch or send.
- Opening a save never changes its Best. If the game under way already beats it, Best rises and that game is kept at the next drop, Undo or Reset.

### When a save fails

- Play that the page shows is either saved, or you're told that it isn't. Each move that can't be saved brings up "Your changes couldn't be saved on this device.", even if you've dismissed it before. The warning goes when a move is saved.
- The tab holds on to its unsaved play until it's closed or reloaded. Once there's room, its next drop, Undo, Reset, Hint, Finish or Play from here saves all of it, on every dune.
- What other tabs save meanwhile stays, and shows in this tab too. Where both played a dune, it keeps the higher Best with its best game, and every star and hint mark from either. In a tie, the best game that was saved first stays.
- **The game under way is that of the tab that saves last.** So a tab goes on showing its own unsaved game, whatever another plays on that dune. A hint alone doesn't make a game its own.
- Play can be lost without a warning in two ways. A browser that's killed can lose its last minute. And a browser has no lock on its storage, so if two tabs save within a few milliseconds of each other, one of the two moves can be lost.

## What's proved

These hold for every dune and every drop, unless the page crashes or hangs partway. They cover the rules, and not the page around them.

- **The totals add up.** Every letter is in just one place: on the dune, in a word that you're credited with, or off the edge. (dune.stet, game.stet)
- **Stacks topple as the rules say,** in reading order and with their letters in the marked order. Every avalanche ends, and so does every chain of echoes. (dune.stet, turn.stet, energy.stet)
- **Words are judged only after the avalanche ends.** Each line booms the word that the rules pick, from the list for the dune's date. A boom takes only its lines' top letters, and no word is left showing. (reading.stet, turn.stet, day.stet)
- **Each word that booms is credited once,** with the right points, echoes and bonus included. (scoring.stet, game.stet)
- **The preview of a drop matches its real result,** and so does replaying the saved drops. A drop plays out with no step missing. (game.stet, acts.stet)
- **A drop, Undo or Reset never lowers your Best or takes away a star,** and changing one saved record leaves the others alone. (progress.stet)
- **A best game scores exactly your Best,** and ends with a drop that scored. Only a higher score replaces it, and a game that beats all before it always does. (progress.stet)
- **A hint leads along the fox's trail, or back to it.** Its mark is made unless the dune has three stars, and never goes away. (hints.stet, progress.stet)
- **Finish keeps your drops, and changes none of your score, words, stars, Best, best game or hint mark.** Each letter takes the lowest stack that it doesn't pass over. (leftovers.stet, progress.stet)
- **Watch best, Next drop, Back and Close save nothing.** (watching.stet)
- **A link's game reads back as the same day, dune and drops,** and none is accepted before its day. (link.stet)
- **Joining a tab's unsaved play to the save loses no Best, star or hint mark from either.** (unsaved.stet)

That the fox's trail earns all three stars is checked on every deal, and the dealer tries again until it does.

## What's only tested

Everything else is only tested. That includes these:

- Adding the words' points up to a score, and awarding the stars. model.tests compares games, drop by drop, with a plain, separate version of the rules.
- That the dealer finds a dune at all, that everyone gets the same one, and which words the lists hold.
- The clue, the streak, Undo after a Reset, and when that offer or a hint ends.
- That Finish passes over only the stacks where it would make a word, and lays all of your letters.
- That Hint and watching a friend's game make the mark, that nothing else in a replay or a link saves anything, and which links are refused as holding no game.
- That your play is saved under the right dune, is read back from a damaged save, and is held on to, with a warning, when a save fails. In sitting.tests and saved.tests, tabs take turns at random, and are compared with plain records of their play.
- That the page opens the right dune, and shows and copies what the rules give it. The tests cover the mouse, touch and keys, disabled buttons, the animation, the clock, the layouts and a lost canvas.

Nobody has listened to the sound, or tried the page with a screen reader or on a real phone.

## Working on it

    stet prove             # proves the claims
    stet test              # runs the tests
    stet test --scripts    # also runs the scripts in test/, on the built site
    stet release           # writes the site to site/dist

The scripts in test/ and most of the page's tests need Chromium, as `chromium` on the PATH or named by CHROME_PATH. The released site has to be served at the top of its host, and is blank in a folder.

The code is in site/src.

| Part | Files |
|-|-|
| The rules, with no vars or views | grid, dune, words, reading, turn, energy, scoring, game, goals, leftovers |
| The daily puzzle | day, deal, clue, hints, progress, unsaved, replay, link, report |
| What the player does | moves, keys |
| The state | session has the open dune and your game, which saved and backlog keep. aiming, hinting, reset_offer and watching last between moves. The rest are invitation, playback, calendar and sound |
| The canvas | acts, motion and scene work out what to show, on layout's measures. paint, stones, marks and brush draw it |
| The views | app, masthead, board, hand, mirage, controls, scoreboard, stars, tally, result_card, replay_buttons, challenge, help, warning and desert. They read the game from shown, and some sentences from wording |

site/style.css sets out the layouts. A test is in the .tests file that's named for its module or its subject, such as undo.tests, and the tests' helpers are in player.tests and sketch.tests. Keep each spec function and plain model apart from the code that it checks, however alike they look.

A saved game is a list of drops, and so is a link, so a change to the dealer, the rules or the word list would change people's past days and links too. That's why deal.tests pins every dune of 2027 and a few later days', and words.tests pins both word lists. Make such a change apply only to days that haven't come yet, as `word_list_of` in day.stet does.

The page uses Stet's look, icons, tabs, dialog, toasts and shortcuts. It leaves extra/undo, since Undo only has to shorten the saved list of drops or put one list back, and widgets/list_keys, which moves along a list and not over a grid. It leaves widgets/tooltips too, since the mirage has a panel of its own that a finger can use. The warning of a failed save is the page's own, since Stet's notice stays dismissed while saves go on failing, and a plain toast can't be taken down once one works.
