# The Crossword Dam

A glacier holds back a lake with a wall of ice that's shaped like a crossword. Melt one letter at a time, leaving only real words behind, until the lake runs into the empty valley. Keep the village dry.

There are eighteen dams in order of difficulty, a dam for each day, and random ones in three sizes. It's a web page written in Stet, and drawn on a 2D canvas. Stet's pages are experimental, and this one has only been tried in Chromium.

    stet run --watch    # serves it at http://127.0.0.1:8080, with Node 22.15 or later
    stet test           # the page's tests need Chromium
    stet prove
    stet release        # writes the site to site/dist

## Playing

Click or tap a white letter to melt it. Point at any letter to see what it would leave. Green gaps lead to the valley, and orange ones to the village. The arrow keys and Enter work too, and Z, Y, R and H are undo, redo, start over and hint.

Par is the fewest melts that will do. Matching it earns three stars, coming within two earns two, and any other win earns one. A hint or a look at the safe order limits you to two, until you start over. The browser keeps your stars, and your melts on the dam that you opened last. Each dam has its own address, so it can be sent to a friend.

## The rules that it keeps

1. Every run of two or more letters, across or down, is in the built-in list.
2. Only a letter that shares an edge with water can melt, and only if its row and its column still keep rule 1.
3. Water is in exactly the gaps that are connected to the lake by shared edges.
4. Each dam comes with a verified safe order of melting, which **Watch it** plays.

The brief left these open:

- A melt that floods the village is allowed, and loses the game, even if it opens the valley too. It can be undone. A refused melt costs nothing.
- The dam's sides are sealed, and a spur of rock divides the valley from the village.
- The list has about 4,400 words and was written by hand, so it lacks some real ones. A single letter may always stand alone.
- A daily or random dam is made from its date or seed, the word list and the freezer. Changing either of the last two changes those dams.

## What's proved

- **Rules 1 and 3** hold for every dam, after any melts.
- **Rule 2.** A melt succeeds exactly when the game is still on, the letter touches water and every run that's left is a word. It turns that one letter into a gap, and a refused melt changes nothing.
- A game is won exactly when water is in the valley and none is in the village, and lost exactly when any is in the village.
- A win earns the stars given above for its melts, par and help, and recording a result never takes a star away.

**Rule 4 is checked on every dam,** by playing its order through the real rules: when the page is built for the eighteen, and in the browser for the rest. What's proved is that no dam can be made into a puzzle without passing. Each hint's route is checked in the same way.

The proofs are about calls that return. They take on trust the word list, and a few short helpers that read a square, tell its kind and spell a run, which are tested.

## What's only tested

- That par is the fewest melts, and that a hint is right to say there's no way through. The solver is compared with a search of every melt, on small dams.
- That the freezer finishes, and makes dams of the right size and about the right par.
- The page itself: clicks, keys and taps, the preview and the messages, undo, keeping track of help, saving, links, and fitting a phone. Tests read the ice, the water, the glow and the signs back from the canvas's pixels.

The scenery has only been looked at. The sounds run in the tests, but nobody has listened to them.

## The code

| In site/src | What it has |
|-|-|
| rules/ | The grid, the words, the water, the melt and the verified puzzle, with their claims |
| search/ | The solver, the hints, and the freezer that makes new dams |
| campaign.stet, choice.stet, progress.stet, notice.stet | The eighteen dams, how a dam is named, the stars, and the messages |
| game.stet, travel.stet, saved.stet, sound.stet | The page's state: the game, its address, storage and sound |
| paint/ | The picture |
| app.stet, commands.stet, views/ | The page, its shortcuts and its parts |

It uses Stet's look, icons, dialogs, toasts, tooltips, shortcuts and extra/undo. It leaves out extra/data_table, since the list of dams is a set of buttons with nothing to sort, and widgets/list_keys, which moves along one axis where the dam has two.
