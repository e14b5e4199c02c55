# The Crossword Dam

A glacier holds back a lake with a wall of ice that's shaped like a crossword. You melt one letter at a time, leaving only real words behind, until the lake runs into the empty valley. The village has to stay dry.

There are eighteen dams in order of difficulty, a dam for each day, random ones in three sizes, and a workshop for making your own. The game is a web page, written in Stet and drawn on a 2D canvas. Stet's pages are experimental, and this one has only been tried in Chromium.

## Play the first dam

You need Stet, and Node 22.15 or later. Run this in the project's folder, and open http://127.0.0.1:8080.

    stet run --watch

The first dam looks like this, with dots for its gaps. The lake is above it, the village is under the first two columns, and the valley is under the last three.

    S P R O U T
    L . . M . E
    A . H I D E
    B A I T . N

1. Click the **P** in row 1. That leaves S and ROUT, and the water runs into the gaps below.
2. Click the **M** in row 2, which is now wet. Its column is left with O and IT.
3. Click the **D** in row 3, which leaves HI and E. The page says "The lake is free!" and "3 melts, right on par.", and you have three stars.

White letters are the wet ones. Point at any letter to see what melting it would leave. Green gaps lead to the valley, and orange ones lead to the village. You can also tap, or use the arrow keys and Enter. The keys Z, Y, R and H are Undo, Redo, Start over and Hint.

## Make a dam and send it

1. Press **Dams**, and then **Make a dam**.
2. Choose 5 columns and 3 rows.
3. Click the first square of row 1, and type `heart`. Click the first square of row 3, and type `plant`. The workshop says "It’s ready, with par 2."
4. Type `Thaw` as its name. Press **Copy link** to send it, or **Play** to try it.

The link holds the whole dam, and no answer:

    http://127.0.0.1:8080/?dam=own-HEART-.....-PLANT-L3&name=Thaw

That's the rows, then L or R for the valley's side, and then the column of the rock spur that divides the valley from the village. A friend can open your links once the game is on the web. `stet release` writes it to site/dist, which you serve at the top of any site.

As you type, Space leaves a gap, and Backspace empties the square and moves back. The arrow keys move, and Enter switches between across and down. A finger uses the keys on the page.

## What's proved

The numbers refer to [the rules](#the-rules) below. These things are proved of the code that keeps them:

- **Melting follows rules 1 to 4.** A melt turns one letter into a gap and changes no other, and the preview agrees with it. **Look up a word** finds the right words, though their order and the line above them are only tested. The dam in play is always the starting dam after the counted melts, each allowed in its turn, whatever has been undone, redone or read from storage.
- **No dam can be played without passing the check** of its safe order, on its own squares, and every safe order passes (5). The check itself runs on every dam, by playing the order through the real rules. Hints, Undo and Redo are checked in the same way on every call.
- **A game's stars are right** for its melts, par and help (6). Within one game, no Undo, Redo or Start over sheds help from melts that had it (7).
- **Following the hints wins** (9), and a hint's way is recorded and reopened with the game.
- **Undo, Redo and Start over** each move one step in a game's history, and Undo brings back exactly what Start over cleared (10).
- **No save can replace a different win, or another dam's game or listing** (12, 13). A win is saved exactly when the dam is drained. A dam has the best of its wins that are read back, and it reopens or catches up with its saved melts and help (15). An old save's stars, games and list carry over.
- **A dam that's opened comes first in "Homemade", with the others in their order** (20), provided that saving it changes only its own entry. In whatever order the storage is read, the list has the same dams, latest first.
- **No two dams share a key,** a numbered dam's key goes with its squares, and a homemade dam's key leads back to exactly that dam (17, 18). A melt that's allowed without the added words is allowed with them (19).
- **A draft keeps to its limits,** resizes as rule 21 says, and changes only in the square that's written in. The workshop reports the first three faults in their order, calls a draft ready only with a safe order for its present squares, and ignores a late answer about another draft (22).

The compiler also checks who may do what. Only **Hint** and **Watch it** can reach an answer, and both mark the game as helped (8). Only the workshop, the opening of a link and the par in "Homemade" can check a design. Editing a draft saves nothing but the draft, and all else but the sound's switch is saved under a key of its own. These checks wouldn't stop an answer that's written out by hand, code that does its own search or reads a saved hint as JSON, or a constant in game.stet, play.stet or search/.

The proofs are about calls that return. They take on trust the word list, and a few tested helpers that read a square, tell its kind, spell a run and lay out a homemade dam's lake and low ground. They stop at the browser's storage, so if someone edits the stars or the help there, the page believes them.

## What's only tested

- **That the page uses the proved code rightly.** Tests click, type and tap, check that each button makes its own move and no other, and read the messages and the canvas's pixels back. They also check links, Cancel, Back and Forward, that **Play** and **Copy link** go by the verdict, and that the page fits a phone.
- **That the storage is written and read back rightly,** so that moves, help and hints outlast a reload. That includes tabs that save at the same time, from an old copy of the storage.
- **That par is the fewest melts.** A search of every melt confirms it for all eighteen dams, twenty-three daily and random ones, and 150 tiny ones.
- **That a hint is a shortest way on, or is right to say that there's none.** On eight dams, it's tried at every dead end and at up to 300 or so other positions.
- **That a good draft is called ready, with the right par, and a bad one gets the right fault.** Plain versions agree on 400 small drafts, and copies of thirty of our own dams are ready with the same par.
- **The draft's cursor, Undo and Redo,** by random edits against a plain model, and when **Edit a copy** asks.
- **That links keep their dams** (17). site/src/pinned_dams.tests pins the original word list, the eighteen dams and some eighty daily and random ones. A change to the freezer that alters none of them would get by. The added words are pinned too, and the longer search is tried on three dams.
- **That the freezer finishes,** and makes dams of the right size and about the right par.
- **The preview's tints and the pieces that a refusal names,** against the rules written a second time.

The scenery has only been looked at. The sounds run in the tests, but nobody has listened to them.

## The rules

### Melting

1. Every run of two or more letters, across or down, is in the built-in list, and a single letter may always stand alone. The list has 4,413 words and was written by hand, so some real words are missing. **Look up a word** finds exactly the words that melts and drafts accept.
2. Water is in exactly the gaps that are connected to the lake by shared edges. The dam's sides are sealed.
3. A letter can melt only if it shares an edge with water, and its row and its column would still keep rule 1. A refused melt costs nothing. Its reason is the first that's true of these: the game is over, the square has no letter, the letter is dry, or a run wouldn't be a word.
4. You win when water is in the valley and none is in the village. A melt that floods the village is allowed, and loses even if it opens the valley too. It can be undone.
5. Every dam that can be played or sent has a verified safe order of melting, whatever is typed or put in a link. **Watch it** plays that order.

### Stars and help

6. Par is the fewest melts that will do. Matching it earns three stars, coming within two earns two, and any other win earns one.
7. Any hint is help, even one that finds no way through, and so is **Watch it**. Melts that were made with help earn two stars at most, whatever is undone, redone or reloaded. Only Start over clears help, so you can watch the safe order, start over and play it by hand for three.
8. The page shows no part of the safe order without counting it as help, apart from the first dam's opening message, which the owner has chosen to keep. Par is always on show. The workshop isn't help, and shows only par. So a copy that's another dam (rule 18) gives away its original for free, if you watch its safe order or see whether emptying a letter lowers its par.
9. If you make the melt that a hint names, the next hint names one with fewer to go, until you win. That holds across a reload, unless the game couldn't be saved, another tab has since moved on that dam, or an earlier version gave the hint. With no earlier hint's way to fall back on, a search that takes too long says that it found no way. The page freezes while a hint is worked out, which can take a few seconds on a large homemade dam, and holding H down repeats that wait.

### Undo and Start over

10. Undo and Redo move one step through the game's history. Start over asks nothing, and clears the melts, the help and whatever could be redone. It's a step too, so Undo brings back exactly the game that was cleared, with its help, and goes on back through earlier starts. With no melts it adds no step, and with no help either it does nothing. After a reload, a visit to another dam or a change by rule 15, Undo goes back only through the melts that are on the dam.
11. **Watch it** starts over in the same way, so undoing its melts, and then once more, brings back yours, now with help. Its melts aren't saved and earn nothing until you take over by making a move. The game waits while the workshop is open, but **Watch it** stops, and its melts are taken back.

### Saving

12. The browser keeps the best stars that you've earned on each dam, and never takes them away, whatever other tabs are doing.
13. It keeps your melts and help on each dam too, won or not, until you start that dam over. Opening or playing one dam never changes another's game or takes it out of "Homemade", whatever other tabs are doing. Editing a draft changes no stars and no game.
14. Two tabs on one dam each play their own game, and the later move is the one that's saved. Undo, Redo and a hint are moves, so a hint in a tab that's behind replaces the other tab's melts. Opening a dam isn't a move.
15. After the browser's Back or Forward, a dam has the melts and help that were last saved for it, from any tab, and **Watch it** has stopped.
16. If the storage is full or blocked, the page says so, plays on, and tries again at each save. What earlier versions saved is still read, and is never written again. An earlier version doesn't see this one's saves, and its moves on a dam count only until this one saves a game for that dam.

### Links

17. Each dam has a *key*, which follows `?dam=` in its link, and a link goes on leading to the same dam in any browser. A daily or random dam is made from its date or seed by the freezer and the original word list, so neither of those may change. A homemade dam's squares, valley and spur are written in capitals, and are checked afresh on opening. If a link names no dam, or one that isn't ready, the page says what's wrong. It then returns to your last game, or to the first dam if that game is the one that can't be had. Canceling a dam while it's frozen or checked does the same, or stays in the workshop if you were there.
18. The same squares, valley and spur are the same homemade dam, whatever its name, with the same stars, game and help. A copy of a numbered, daily or random dam is another dam, and shares nothing with it. A name is cut to 30 Unicode code points, and a blank one is no name.
19. The thirty words in site/src/rules/added_words.txt are newer than some links and saves. They count like any others, so they can lower a par, but they change no dam's squares and forbid no melt. Stars stay as they were earned, while "Homemade" and a saved win go by today's par. If the added words make the search give up on a dam that the original list solves, it goes on for up to ten times as long, for hints too. If even that isn't enough, the dam keeps its old order and par, which may then not be the fewest.
20. "Homemade", in the list of dams, has each homemade dam that has been opened, latest first, and those that were opened at once in any order. Each has the name in the link that was opened last, so a link with no name makes it "Homemade dam" again. Removing one keeps its stars and its game. Opening or reloading its link lists it again, but the page's own return to your last game doesn't.

### The workshop

21. A draft has 4 to 9 columns and 3 to 8 rows of capitals and gaps, a valley on either side, and a spur in any column but the outer two. Resizing keeps the squares that still fit, adds only gaps, and moves the spur only as far as it must. **Clear** leaves the size, the valley, the spur and the name.
22. After every change, the workshop says the first of these that applies: some runs aren't in the word list, water already reaches the village, it already reaches the valley, there's no safe order, the dam is too tangled to check, or it's ready. **Play** and **Copy link** work only while it's ready. Apart from rule 19, the search gives up after 20,000 positions on every machine. That takes about half a second, and you can go on typing.
23. The draft survives a reload, and every change can be undone and redone until then, also by Ctrl+Z and Ctrl+Shift+Z. Typing a name is one step. Tabs share one draft, and a change in one is a step to undo in the others.
24. **Edit a copy** replaces the draft with the dam that's being played, unmelted, and keeps the name only of a homemade one. It first asks "Replace your draft?", unless the draft has no letters, or already has the copy's squares, valley, spur and name.

## Working on it

    stet prove           # proves the claims
    stet test            # runs the tests, which need Chromium
    stet test --scripts  # also runs the two scripts in test/

test/no_free_answer.sh plants ways to give the answer away, and expects `stet check` to refuse each one.

test/real_tabs.mjs plays the built site in real tabs, with the real worker and the pages that Back keeps alive. It needs Node, a free port on the loopback address, and Chromium, which it finds by `CHROME_PATH`, by `CHROME` or as `chromium` on the PATH. It also needs the built site's folder in `SITE`, which `stet test --scripts` sets. **When it's run as root, it turns off Chromium's sandbox.**

A tab can't lock the browser's storage, and its copy may be seconds old. So each win, each dam's game and each entry in "Homemade" is saved as a *fact* with a storage key of its own, and a tab writes only those of the dam in hand.

| In site/src | What it has |
|-|-|
| rules/ | The grid, the words, the water, the melt, the verified puzzle and a homemade dam's design |
| search/ | The solver, the hints, the verdict on a design, and the freezer that makes new dams |
| campaign, choice, link, fresh_dams | The eighteen dams, and how a dam is named and picked |
| play, scoring, notice | A game with its history and help, its stars, and its messages |
| fact, progress, shelf, old_saves | What's saved, the stars, games and list that it adds up to, and earlier versions' layouts |
| game, saved, store, sound | The page's game, storage and sound |
| address, travel, back_and_forward, preparing, complaint | What the address asks for, and getting there |
| bench, workshop, checking, listed_par | The draft and its history, and checking a design in a worker |
| app, commands, undo_keys, views/, paint/ | The page, its shortcuts, its parts and its picture |
| helpers/ | The steps that the tests share. Each other .tests file is named for what it checks |

The page uses Stet's look, icons, dialogs, toasts, tooltips and shortcuts, and extra/undo for the draft. The game's own history leaves out extra/undo, which can't clear what could be redone without adding a step. The page also leaves out extra/data_table, since the list of dams is a set of buttons with nothing to sort, and widgets/list_keys, which moves along one axis where the dam has two. It leaves out `storage.records`, which saves a moment later, so that leaving just after a move could lose it.
