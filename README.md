# The Booming Dune

A daily puzzle for people who enjoy chain reactions. Drop letters onto stacks of sand until they topple, and set off avalanches that spell words.

    stet run --watch    # serves it at http://127.0.0.1:8080 (needs Node 22.15 or later)
    stet prove          # proves the claims
    stet test           # runs the tests, most of the page's in Chromium, and with --scripts those in test/
    stet release        # writes the site to site/dist

It's written in Stet, whose web pages are experimental. It has only been tried in Chromium. The released site has to be served at the top of its host, and is blank in a folder.

## How to play

Each day has three dunes, Dawn, Noon and Dusk, and you get five letters for each. Point at a stack to see the *mirage*, a preview of the whole drop, and click to make it. On a touch screen, tap once to preview and again to drop. With a keyboard, Tab to the dune and use the arrows and Enter.

On a phone, at 390 by 664 or 844 by 390, the goals, the dune, the next letter, Undo, Finish and the mirage's words and points are in view together, along with any friend's score. In a replay, its buttons take the goals' place, as they do on a tablet. A preview of more than six words lists five there, and counts the rest. The mirage's two pictures may need scrolling, and so may a smaller screen.

A dune has three stars: one for booming its buried word, one for booming five words, and one for matching the fox's score. Five turquoise gems carry the buried word's letters, but the word counts whichever tiles spell it. The clue says how many drops from the start can uncover it, and asks for a Reset once you've made that many. Once a gem is gone, it says whether a plain tile with its letter is left. Undo and Reset are free, and Hint follows the fox's tracks. Finish puts your last letters away, and brings up the result card. Watch best replays your best game, and Challenge a friend copies a link to it. Earlier days stay open, and progress is kept in your browser.

## The rules

- The dune is five cells by five. Only the top letter of a stack counts, and the next letter can go on any cell.
- A stack of four topples. Its letters leave from the top down, one to each neighbor, in the order that's shown beside the dune. A letter with no neighbor to go to falls off the edge. Stacks that fill at the same time topple in reading order.
- When nothing is left to topple, each row and column is read, rightward or downward, for a word of three to five letters from the dune's list. A line gives only its longest word, or the first of two that are as long.
- The list is site/src/words.txt. Dunes from April 1, 2027 are dealt and played with ten more words: AYE, BETA, FAR, GAB, GAY, GOO, LEE, NUB, SPAM and SYNC. The dune's own date decides, and never the day on which it's played.
- A line with a word booms, and **all** of its top letters blow away. The word's letters are scored, and the others go off the edge. A letter in two crossing words counts for both, but leaves once. If that uncovers another word, it booms as an echo.
- A word scores 10, 30 or 60 by its length, plus 1 for each topple in that drop. The first echo counts double, the next triple, and so on. The buried word adds 100 each time that it booms, whether it's spelled with gems or plain tiles, and an echo doesn't multiply that.
- Two separate clicks on a stack drop two letters. A click while a drop is still playing out only skips to its end.
- Undo takes back one drop. After Reset, Try again or R, it brings back the whole game at once. That offer lasts until you make a drop, open another dune or day, or reload, or until another tab plays on this dune. A second Reset or a hint doesn't end it. With nothing to take back, Undo is disabled.
- Enter or Space drops nothing in the half second after you press Try again by key, and nor does one that's held from then. After that, the keys go on from C3. Holding U, or Enter on Undo, counts as one press.
- A hint adds "(with hints)" to the dune's line in the copied result, unless the dune already has all three stars. A mark that's there stays.
- A streak is a run of days that each have a star. Days that are played late count, so a broken streak can be mended. The result card counts the whole run that the open day belongs to, after it as well as before. A day with no star, or a run of one, gets no such line.
- The day changes at your own midnight, and a game that's open stays open. If the clock is set back to before its day, Previous day and Today both open today, and the later days' progress is kept for when they come.
- If the browser restarts its graphics, the dune comes back by itself as it was, in your game or a replay, with any preview.
- If one dune's saved record is damaged, only that dune starts afresh. If the save can't be read at all, they all do. The page says nothing of it, but keeps the old text in storage, as "progress.replaced" or "progress.unread". A browser that's killed can lose its last minute of play.

## When a save fails

- Play that the page shows is either saved, or you're told that it isn't, unless the browser is killed. Each move that can't be saved brings up "Your changes couldn't be saved on this device.", even if you've dismissed it before. It goes when a move is saved.
- The tab holds on to its unsaved play until it's closed or reloaded. Once there's room, its next drop, Undo, Reset, Hint, Finish or Play from here saves all of it, on every dune.
- What other tabs save meanwhile stays, and shows in this tab too. No tab's save lowers a Best or takes away a star that another has saved.
- Where both played a dune, it keeps the higher Best with its best game, and every star and hint mark from either. In a tie, the best game that was saved first stays.
- **The game under way is that of the tab that saves last.** So a tab goes on showing its own unsaved game, whatever another plays on that dune, and only a new Best or star there ends its offer to undo a Reset. A hint alone doesn't make a game its own.
- A browser has no lock on its storage, so if two tabs save within a few milliseconds of each other, one of the two moves can be lost without a warning.

## Finishing early

- Finish, or F, lays the letters that are left on the dune, in their order. Each goes on the stack that's lowest at that moment. An empty cell is lowest of all, and a tie goes to the first in reading order.
- **A letter passes over any stack where it would make a word,** and takes the lowest of the rest. A word that shows has to boom, and Finish mustn't change the score. For example, after B1 on March 1, 2027's Dawn, the A skips A3, where it would spell RAT and HER.
- So a letter only topples a stack if every lower one would make a word. If it would make a word on all 25, Finish stops there, and leaves the rest to you. Neither happened in 109,500 trial games, on every dune of 2027.
- Nothing plays out, and the result card comes up straight away. A drop that's still playing out is skipped to its end first, and counts in full.
- The laid letters are ordinary drops, so the game is saved, and Undo takes them back one at a time.
- Finish never changes your score, words, stars, Best or best game, even in a save whose game already beats its Best. It ends a hint that's up, and doesn't mark the dune.
- It's disabled, and F does nothing, before your first drop, in a replay, and after your last drop, even while that's playing out.

## The best game, replays and challenges

- Each dune keeps the drops that made its Best, finished or not, up to the last one that scored. Only a higher score replaces them, from any tab.
- Where a save has a Best without drops that score it, Best stays, and the first game to equal or beat it is kept, counting the one under way. That goes for kept drops that can't be read, too. If the game under way already beats it, Best rises and the game is kept at the next drop, Undo or Reset, since opening a save never changes its Best. Until there's a best game, nothing is offered to watch or send.
- Watch best opens a replay on the fresh dune. Next drop plays one drop out, and Back takes one back at once. Close or Escape returns to your game, and opening another dune or day closes it too.
- A replay is labeled "Your best game" or "Your friend's game".
- In a replay, the dune, letters, score, words, clue and letter totals are the replay's, while Best and the stars are still yours. The mirage previews the next drop, and there's no result card. A click on a stack only skips to a drop's end, and Undo, Reset, Hint and Finish do nothing. A hint that was up is hidden until you close it. Another tab's play doesn't alter it.
- In your own replay, after at least one drop, Play from here makes the drops so far your game, counting one that's still playing out. That ends any offer to undo a Reset, and any hint. Just watching ends neither.
- Challenge a friend, on the result card and in your own replay, copies a line such as "Beat my 339 on The Booming Dune No. 60, Dawn: ADDRESS?game=60-dawn-xmaxg". It's for the best game at that moment, even if another tab has bettered the one that you're watching. ADDRESS is the page's, without its query or fragment, and the letters a to y name the cells in reading order. On a marked dune, " (with hints)" follows the score.
- A link opens its day and dune, with your own game as you left it. The friend's score is worked out from the link's drops, shows on that dune alone, and is compared on the result card with the game that the card shows. It isn't saved, but a reload opens the link again.
- Watching a friend's game replays all of the link's drops, and marks the dune as a hint does, so it's free with three stars.
- A link's game is a day's number with no sign or leading zero, a dune and one to five cells, in lower case. Any other gets "That link doesn't hold a game.", and one for a day after today gets "That dune hasn't come yet." Either way, today opens as usual. So a link from a time zone that's already on tomorrow opens at your own midnight. Other parts of the query are ignored.
- Watching a replay or opening a link never changes your drops, Best, best game, stars or streak.

## What's proved

These rules hold for every dune and every drop, with either word list, unless the page crashes or hangs partway. Two gaps run through them all:

- The proofs cover the rules, and not the page around them. It's only tested that the page opens the right dune, shows and copies what the rules give it, and saves your play under that dune.
- Each word's points are proved. Adding them up to a score, and awarding the stars, are only tested.

### A drop

- **The totals add up.** Every letter that the dune began with, or that was dropped on it, is in just one place: on the dune, among the scored letters or off the edge. (dune.stet, game.stet)
- **Every scored letter is in a scored word.** The scored letters are exactly those of the words that you're credited with, echoes included. (turn.stet, game.stet)
- **Each word that booms is credited once,** with the points that the rules give it, echoes and bonus included. The buried word counts whichever tiles spell it. (scoring.stet, game.stet)
- **An avalanche follows the marked order.** The stacks that are full at the same time topple in reading order, and no others do. Each sends its top four letters out in the marked order, and changes only itself and its neighbors. (grid.stet, dune.stet, turn.stet, game.stet)
- **Words are judged only after the avalanche ends.** Each word that booms is spelled by top letters, is in the dune's list, and is the longest in its line, or the first of two that are as long. A boom takes the top letters of its words' lines, and no others. No word is left showing afterward. (words.stet, reading.stet, turn.stet)
- **Every avalanche ends,** and so does every chain of echoes. (energy.stet, turn.stet)
- **A drop plays out with no step missing.** The letter lands, and each step after that begins with the dune that the last one left. (turn.stet, acts.stet)
- **The preview of a drop matches its real result:** the same avalanche, dune, words and points. Replaying the saved drops gives that dune, words and points too. (game.stet)
- **A dune's date decides its word list,** for dealing it and for every preview and boom. The later list is the earlier one with some words added. Which words the lists hold is only tested. (day.stet, deal.stet, game.stet, words.stet)

### Your progress

- **A drop, Undo or Reset never lowers your Best or takes away a star,** and changing one dune's saved record leaves the other records alone. (progress.stet)
- **A best game scores exactly your Best,** and ends with a drop that scored. Only a higher score replaces it, and a game that beats all before it always does. If a save has a Best but no best game, a game that equals it is kept. (progress.stet, game.stet)
- **Joining a tab's unsaved play to the save loses no Best, star or hint mark from either.** A dune's two records give the higher Best, with its best game. It's only tested that the page holds on to every unsaved move, joins them to the newest save, chooses the game under way, and warns you. (progress.stet, unsaved.stet)
- **A hint leads along the fox's trail, or back to it.** It asks you to undo only the drops since you left the trail. (hints.stet)
- **A hint marks a dune "(with hints)" unless it has all three stars.** The mark never goes away, and marking changes nothing else. That Hint and watching a friend's game make the mark, and change nothing more, is only tested. (progress.stet)
- **Finish keeps your drops, and changes none of your score, words, stars, Best, best game or hint mark.** Each letter takes the lowest stack that it doesn't pass over, or the first of those that are as low. That it only passes over stacks where it would make a word, that all of your letters get laid, and when Finish is disabled are only tested. (leftovers.stet, progress.stet)

### Replays and links

- **Watch best, Next drop, Back and Close save nothing.** It's only tested that the same goes for opening a link, for leaving a replay by opening another dune, and for the stacks, Undo, Reset, Hint and Finish in a replay. (session.stet)
- **A link's game reads back as the same day, dune and drops,** on its own day or any later one. No link is accepted for a day that hasn't come, or with no drops or more than five. Which other links are refused, and that everyone is dealt the same dune for a link, are only tested. (link.stet)

## What's checked as it runs

The dealer checks on every deal that the fox's trail earns all three stars, and tries again until it does.

## What's only tested

- The score and the stars. Generated games and real dunes are compared after each drop with a plain, separate version of the rules, in model.tests. It covers the waves, where each letter goes, each word with its points, the bonus, and where Finish lays its letters.
- That the dealer finds a dune at all, for all of 2027 and for random dates. That it has five gems, and that its clue names the right line and number of drops, for the first hundred days and for random dates.
- That the clue calls the buried word lost just when one of its letters has run out, and asks for a Reset just when its drops are spent.
- That each day of a streak counts its whole run.
- That every sound record is read back from a damaged save.
- That Undo after a Reset gives back just the game that was there, and when that offer ends.
- That past dunes stay as they were (see The code).
- The animation: that each letter ends up where the rules put it, and that no word is listed early.
- The page: its figures and lists, some of the canvas's pixels, the mouse, touch and keys, interrupted avalanches, damaged saves, midnight, a clock that's set back, Finish, replays, links, saves from before there were best games, what a phone has in view, and that the tabs leave the title clear, at widths from 320 to 1280. In sitting.tests, two tabs take turns at playing, finishing and watching, and are compared with a plain record of what was played. In saved.tests, three do so while storage fills and empties.
- That the dune is drawn again after its canvas has been blanked, and that the header's parts keep clear of one another beside a scroll bar. A page test can set up neither, so the scripts in test/ drive the built site.

Nobody has listened to the sound, or tried the page with a screen reader. The word list has about 6,300 words and was written by hand, so it lacks some real ones.

## The code

It's all in site/src, apart from the scripts in test/.

| Part | Files |
|-|-|
| The rules, with no vars or views | grid, dune, words, reading, turn, energy, scoring, game, goals, leftovers |
| The daily puzzle | day, deal, clue, hints, progress, unsaved, replay, link, report |
| The state | session, saved, invitation, playback, calendar, sound |
| The canvas | acts, motion and scene work out what to show, on layout's measures. paint, stones, marks and brush draw it |
| The views | app, masthead, board, hand, mirage, controls, stars, tally, finish, watching, challenge, help, warning, desert, with wording for their sentences |

A saved game is a list of drops, and so is a link, so a change to the dealer, the rules or the word list changes people's past days and links too. So deal.tests pins every dune of 2027 and a few later days', each with a game played on it, and words.tests pins both word lists. Make such a change apply only to days that haven't come yet, as `word_list_of` in day.stet does.

The page uses Stet's look, icons, tabs, dialog, toasts and shortcuts. It leaves extra/undo, since Undo only has to shorten the saved list of drops or put one list back, and widgets/list_keys, which moves along a list and not over a grid. It leaves widgets/tooltips too, since the mirage has a panel of its own that a finger can use. The warning of a failed save is the page's own, since Stet's notice stays dismissed while saves go on failing, and a plain toast can't be taken down once one works.
