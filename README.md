# The Crossword Dam

A glacier holds back a lake with a wall of ice that's shaped like a crossword. Melt one letter at a time, leaving only real words behind, until the lake runs into the empty valley. Keep the village dry.

There are eighteen dams in order of difficulty, a dam for each day, random ones in three sizes, and a workshop for making your own. It's a web page written in Stet, and drawn on a 2D canvas. Stet's pages are experimental, and this one has only been tried in Chromium.

    stet run --watch    # serves it at http://127.0.0.1:8080, with Node 22.15 or later
    stet test           # the page's tests need Chromium
    stet test --scripts # also plays in real tabs, and plants ways to give the answer away
    stet prove
    stet release        # writes the site to site/dist

## Playing

Click or tap a white letter to melt it. Point at any letter to see what it would leave. Green gaps lead to the valley, and orange ones to the village. The arrow keys and Enter work too, and Z, Y, R and H are undo, redo, start over and hint.

Start over asks nothing, and clears the melts, the help and whatever could be redone. It's one step in the game's history: Undo brings the melts back, won, flooded or still in play, with any help that they had when they were cleared, and goes on back through them and through earlier starts. Redo clears them again, and neither ever clears help. With no melts it adds no step, and with no help either it does nothing. **Watch it** starts over in the same way, so undoing its melts, and then once more, brings back yours, now with help. After a reload or a visit to another dam, Undo goes back only through the melts that are on the dam.

Par is the fewest melts that will do. Matching it earns three stars, coming within two earns two, and any other win earns one. A hint or a look at the safe order limits you to two, until you start over. That goes for a hint that finds no way through, too. So someone who has watched the safe order, starts over and plays it by hand earns three. Taking over from **Watch it** earns two at most, also by Undo and Redo at its end.

Make the melt that a hint names, and the next hint names one with fewer to go, since the hint's way through is kept with the game. That holds across a reload too, unless the game couldn't be saved, another tab has since moved on the same dam, or an earlier version gave the hint.

The browser keeps your stars, and your melts and help on each dam, won or not, until you start that dam over. What Undo or Redo brings back is saved like any move. Two tabs on one dam each play their own game: the later move is the one that's saved, and stars are kept from both. Opening a dam isn't a move. After the browser's Back or Forward, a dam has the melts and help that were last saved for it, from any tab, and **Watch it** has stopped. If that changes the game, Undo goes back only through those melts. Each dam has its own address, so it can be sent to a friend. Canceling a dam while it freezes returns to your game, or opens the first dam if the canceled one is your game.

## Making a dam

**Make a dam**, in the list of dams, opens the workshop. A draft has 4 to 9 columns and 3 to 8 rows, a valley on either side, and a spur in any column but the outer two. Pick a square and type, across or down. Space leaves a gap, Backspace empties the square and moves back, the arrow keys move, and Enter switches direction. A finger uses the keys on the page. **Edit a copy** replaces the draft with the dam that's being played, unmelted, and keeps the name only of a homemade one. It first asks "Replace your draft?", unless the draft has no letters, or already has the copy's squares, valley, spur and name.

Every change can be undone and redone until a reload, also by Ctrl+Z and Ctrl+Shift+Z, and the draft itself survives one. Typing a name is one step. **Clear** leaves the size, the valley, the spur and the name. Tabs share one draft, and a change in one is a step to undo in the others. The game waits while the workshop is open, but **Watch it** stops, and the melts that it had shown are taken back.

After every change the workshop says the first of these that applies: some runs aren't in the word list, water already reaches the village, it already reaches the valley, there's no safe order, the dam is too tangled to check, or it's ready, with its par. **The search gives up after looking at 20,000 positions,** on every machine, with one exception under "The added words". That took half a second in Chromium, in a worker, so typing goes on. **Play** and **Copy link** work only while the draft is ready.

The workshop shows par, and never the order. Using it isn't help, and help on a copy that's another dam counts only on the copy. So **a copy can give clues** to its original for free: empty a letter and see whether par drops, or watch the copy's safe order.

A link holds the whole dam, and no answer, as in `?dam=own-HORNET-O..E.H-R..A.E-NEARLY-L3&name=Wasps`. That's the rows, with dots for gaps, then L or R for the valley's side, and the spur's column, all in capitals. A name is cut to 30 characters, counted as Unicode code points, and one that's blank is no name. Opening a link checks the dam afresh. If any link names no dam, or one that isn't ready, the page says what's wrong, and returns to the last game, or the first dam.

The same squares, valley and spur are the same dam, whatever its name. So an unchanged copy of a homemade dam shares its stars, game and help. A copy of a numbered, daily or random dam shares nothing. "Homemade", in the list of dams, has each that has been opened, latest first, and those opened at once in any order. It has the name in the link that was opened last, so a link with no name makes it "Homemade dam" again. Removing one keeps its stars and its game. Opening its link lists it again, and so does reloading that link, but the page's own return to the last game doesn't.

## How it's saved

A tab can't lock the browser's storage, and its copy of it may be seconds old. So each win, each dam's game and each entry in "Homemade" is a *fact* with a key of its own, and a tab writes only those of the dam in hand. What earlier versions saved is still read, and is never written again. A tab that's still running an earlier version doesn't see the facts, and its moves on a dam count only until this version saves a game for that dam.

If the storage is full or blocked, the page says so, plays on, and tries again at each save.

## The rules that it keeps

1. Every run of two or more letters, across or down, is in the built-in list.
2. Only a letter that shares an edge with water can melt, and only if its row and its column still keep rule 1.
3. Water is in exactly the gaps that are connected to the lake by shared edges.
4. Each dam comes with a verified safe order of melting, which **Watch it** plays.
5. Stars are saved only for a drained dam, under that dam's key, and are never taken away, whatever other tabs are doing.
6. A link goes on leading to the same dam.
7. Opening or playing one dam never changes the game that's saved for another, or takes it out of "Homemade", whatever other tabs are doing.
8. Undo straight after Start over brings back exactly the game that was cleared, if it had any melts.
9. Melts that were made with help never earn three stars, whatever is undone, redone or reloaded. They have to be made again by hand, after starting over.
10. The page shows no part of the safe order without counting it as help, apart from the first dam's opening message, which the owner has chosen to keep. Par is always on show. A copy is another dam, so this doesn't cover what can be learned from one.
11. A homemade dam is never played or sent without a verified safe order, whatever is typed or put in a link.
12. A homemade dam's link opens exactly the dam that was made, in any browser.
13. Editing a draft never changes any dam's stars or saved game.
14. A word that **Look up a word** finds is accepted in every melt and every draft, and one that it doesn't find is accepted in none.
15. A melt that was allowed before words were added to the list is still allowed.
16. Someone who only follows the hints, once one has named a melt, wins in no more melts than it promised.

The brief left these open:

- A melt that floods the village is allowed, and loses the game, even if it opens the valley too. It can be undone. A refused melt costs nothing.
- The dam's sides are sealed, and a spur of rock divides the valley from the village.
- The list has 4,413 words and was written by hand, so not every real word is in it. A single letter may always stand alone.
- A daily or random dam is made from its date or seed, the original word list and the freezer. Changing either of the last two changes those dams, and site/src/pinned_dams.tests then fails.

## The added words

Thirty words, in site/src/rules/added_words.txt, came after links had been sent. They count like any other on every dam, so they can lower a par. Stars that have been earned are kept, though a saved win is scored against today's par when it's shown.

- **Daily and random dams keep their squares** (rule 6). The freezer makes them by the original list, and only then finds their par by the whole list.
- **A homemade link that opened still opens** (rule 6). More words mean more positions to search. So if the search gives up on a dam that the original list solves within the limit, it goes on for up to ten times as long. If even that isn't enough, the dam keeps its old order and par, which then may not be the fewest. Hints do the same, and the page waits for them. One of the slowest such dams that were found took under two seconds to open.
- **"Homemade" shows today's par,** also for a dam that was listed before the words came.

## What's proved

These are proved of the code that keeps the rules. **That the page uses that code rightly is only tested:** that each button and key makes its own move and no other, that the right answer is shown, and that each move and hint is saved and comes back on reopening.

A dam's *key* is what follows `?dam=` in its link, and its stars and game are saved under it.

- **Rules 1 and 3** hold for every dam, after any melts.
- **Rule 2.** A melt succeeds exactly when the game is still on, the letter touches water and every run that's left is a word. It turns that one letter into a gap, and a refused melt changes nothing.
- **A refusal's reason** is the first of these that's true: the game is over, the square has no letter, the letter is dry, or a run that's left isn't a word.
- **The preview agrees with the melt.** Its pieces are the runs that would be left on each side of the gap, and they're all allowed exactly when the dam would still keep rule 1.
- A game is won exactly when water is in the valley and none is in the village, and lost exactly when any is in the village.
- **The dam in play** is always the starting dam after the melts that are counted, each allowed in its turn, whatever has been undone, redone or read from storage.
- **Undo and Redo** each move one step along the history, to that step's melts, and add its help to any that there is. A melt adds one step. So do Start over and **Watch it**, if there are melts to clear.
- **Rule 8.** Starting over and then undoing gives the same melts in the same order, the same squares, the same help and the same steps to undo.
- **Rule 9, within one game.** Undo, Redo and Start over never turn melts that had help into melts that had none. Keeping the help across a reload or a visit to another dam also depends on the page saving and reopening the game, which is only tested.
- **A game's stars** are none unless it's won, and then those given above for its melts, par and help. Any hint or look at the safe order counts as help, and no move but starting over clears it.
- **Rule 5.** Recording a game saves a win exactly when the dam is drained, with its stars and under its own key. No fact can replace a different win, and a dam's stars are the best of its wins that are read back, and any that an earlier version saved. No two dams have the same key, and a numbered dam's key goes with that dam's squares. The compiler checks that nothing else writes to storage, apart from the sound's switch, the draft and the list of homemade dams, and that only the first two aren't written as facts.
- **Rule 7.** Recording a game saves its melts and help, and no other dam's. A saved game can be replaced only by another on the same dam, whatever the saving tab has seen. Reopening a dam brings back its help, and makes its saved melts again up to the first that's refused. Catching up after Back or Forward gives the same.
- **Rule 11, for playing.** A homemade dam can be played only with a safe order that has passed the real rules on its own squares.
- **The workshop's verdict.** If a run isn't a word, or water already reaches the village or the valley, the verdict is the first of those that applies. A draft is called ready only with a verified safe order for its squares as they now stand, and a late answer about another draft is ignored. It's only tested that a good draft is called ready, that no draft is given a fault that it doesn't have, and that **Play** and **Copy link** go by the verdict.
- **Rule 12.** A homemade dam's key leads back to the same squares, valley and spur, and no other text does. Putting the key and the name in an address, and reading them back, are only tested.
- **A draft** always has an allowed size and spur, and only capitals and gaps. Writing in a square changes no other. Resizing keeps the squares that still fit, adds only gaps, and moves the spur only as far as it must.
- **Rule 14.** **Look up a word** finds exactly the words that begin with what's typed and that melts and drafts accept. Their order, and the line that says whether a word is in the list, are only tested.
- **Rule 15.** A melt that the list without the added words allows is still allowed. That this is the list as it used to be is only tested, by a fingerprint.
- **Rule 16.** In any game, the melt that a hint names is allowed, and then either the lake is drained or the next hint names a melt with fewer to go. The hint's way is recorded and reopened with the game.
- **The homemade list.** A dam that's listed outranks all that its tab knows of. Taking in one entry leaves its dam there once, first if nothing outranks it, and keeps the others in order. No dam loses its entry but to one that was saved for that dam, so removing one removes no other. That the whole list comes out latest first is only tested.

The proofs are about calls that return. They take on trust the word list, and a few short helpers that read a square, tell its kind, spell a run and lay out a homemade dam's lake and low ground, which are tested. They stop at the browser's storage. That each fact is written under its key and read back is only tested. If someone edits the stars or the help there, the page believes them.

## What the compiler checks

**Rule 10.** A puzzle's safe order is private, and the only way to it from a view or a handler is **Watch it**. The only way to a hint or to the solver's answer is **Hint**. Both mark the game as helped, though that the page then keeps the mark is only tested. The way that a hint leaves with the game is private too. The workshop's search hands back a puzzle, whose order is just as private, and only the workshop, the opening of a link and the par in the "Homemade" list can start it. test/no_free_answer.sh plants ways round this, and expects `stet check` to refuse each.

That doesn't stop an answer that's written out by hand, code that does a search of its own or reads a saved hint as JSON, or a constant in game.stet, play.stet or search/, which may call those functions. A test pins all that's said beside the second dam before any move.

**Rule 13.** Changing the draft, undoing, redoing and **Edit a copy** write to storage only by the one function that saves the draft, and that never records a game. That the workshop's buttons do nothing else is only tested.

## What's checked as it runs

**Rule 4 is checked on every dam,** by playing its order through the real rules: when the page is built for the eighteen, and in the browser for the rest. What's proved is that no dam can be made into a puzzle without passing, and that every safe order passes. Each hint's route is checked in the same way, also one that was saved, and so are the melts that undo and redo go back to.

## What's only tested

- **That par is the fewest melts.** A search of every melt confirms it for all eighteen dams, twenty-three daily and random ones, and 150 tiny ones.
- **That a draft's par is the fewest melts, that "no safe order" is true, and which runs are named.** These are compared with plain versions on 400 small drafts. A copy of each of the eighteen dams, and of twelve others, is ready with the same par.
- **The draft's cursor, Undo and Redo,** by examples, and by random edits against a plain model. When **Edit a copy** asks is tried with a draft that differs in each way.
- **That a hint is a shortest way on, or is right to say there's none.** On eight of the eighteen dams, every position is listed, and a hint is tried at each dead end and at up to 300 or so of the others. A search that takes too long says that it couldn't find a way, unless an earlier hint's still leads on.
- **Rule 6.** The tests pin the original word list, the added words, the eighteen dams and some eighty daily and random ones, and make two of those in the browser too. A change to the freezer that alters none of them would get by. That a homemade link still opens, when the added words make its search longer, is tried on three dams.
- That the freezer finishes, and makes dams of the right size and about the right par.
- The trusted helpers, the preview's tints and the pieces that a refusal names, against the rules written a second time, in random games on the eighteen dams.
- **Tabs that save at the same time, and that Back and Forward catch up.** A tab with an old copy of the storage does each thing that saves. test/real_tabs.mjs also plays the built site in real Chromium tabs, with pages that the browser keeps alive.
- The page itself: clicks, keys and taps, the preview and the messages, that each button makes its move on the player's game, that each move is saved, two tabs, links, where Cancel and Back lead, the workshop by keyboard and by touch, and fitting a phone. Tests read the ice, the water, the glow, the marks and the signs back from the canvas's pixels.

Page tests simulate the worker, so only that script runs the real one. The scenery has only been looked at. The sounds run in the tests, but nobody has listened to them.

## The code

| In site/src | What it has |
|-|-|
| rules/ | The grid, the words, the water, the melt, the verified puzzle and a homemade dam's design, with their claims |
| search/ | The solver, the hints, the verdict on a design, and the freezer that makes new dams |
| campaign.stet, choice.stet, link.stet, notice.stet | The eighteen dams, how a dam is named, and the messages |
| play.stet, progress.stet | A game with its history and its help, and the stars that it earns, with their claims |
| bench.stet, shelf.stet | A draft with its cursor and history, and the list of homemade dams |
| workshop.stet, checking.stet | The workshop's state, and the worker that checks a design |
| fact.stet, store.stet | What's saved under each key, and the storage itself |
| game.stet, travel.stet, saved.stet, sound.stet | The page's state: the game, its address, storage and sound |
| paint/ | The picture |
| app.stet, commands.stet, views/ | The page, its shortcuts and its parts |

It uses Stet's look, icons, dialogs, toasts, tooltips and shortcuts, and extra/undo for the draft. The game's own history leaves out extra/undo, which can't clear what could be redone without adding a step. The page also leaves out extra/data_table, since the list of dams is a set of buttons with nothing to sort, and widgets/list_keys, which moves along one axis where the dam has two. It leaves out `storage.records` too, which reads and saves a moment later, so that leaving just after a move could lose it.
