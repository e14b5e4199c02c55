# Reviews

## 2027-01-09, at 9ad5c1b

One bug was found, and it's rare. Rows and columns count from 1.

### Bug: on some homemade dams, following the hints goes round in a circle

**Input.** With nothing saved, open `?dam=own-LADDER.AT-......O.R-A.O.....A-.D.BAD..D-HAS..I.WE-IMPACT...-V.A..CLAP-ENRICH.T.-R5`, whose par is 10. Press Hint: "Melt the L in row 1, column 1. That leaves 9 to go." Melt that L, which leaves ADDER, and press Hint again.

**The right answer** names a melt that leaves 8 to go. The page has just said that nine melts will finish from here, and **Watch it** begins with the same L. The ticket has the added words count like any other in a hint, and README.md gives hints the longer search on such a dam. Before the words were added (0445008), ten hints in a row won this same link on par.

**What it did.** "No way through could be found from here. Undo, and ask again." After Undo, the hint is the L again, and then the same message. The player has lost the third star, is told to take back a right move, and gets no further by doing as the hints say.

`?dam=own-LADDER.O.-......A.P-O.A.....O-.D.BAD..P-HAS..I.ME-IMPACT.E.-..A..CLAP-ENRICH.N.-R5` does the same. Both were found by a search among large dams.

### For the owner to decide

README.md allows each of these. Each was seen, and could hurt a player.

- **A stale tab wipes a game.** Open dam 2 in two tabs, melt two letters in one, and only press Hint in the other. Reload the first: Melts is 0.
- **Undo is the only way back to cleared melts, and it doesn't last.** Melt two letters and press R, look at another dam, and return: Undo doesn't bring them back. Reloading during **Watch it** loses them too.
- **Edit a copy replaces the draft without asking.** After a reload, the old draft is gone for good.
- **A link with no name erases the name** in "Homemade", even of a dam that the player made.
- **A copy gives the whole answer for free.** On dam 2, Edit a copy, Play and Watch it. The same melts on dam 2 then earn three stars.
- **A hint can freeze the page for over two seconds,** on a desktop machine: `?dam=own-LADDER..G-O..OX.GAL-.O...TO.A-O..BAH.AD-.AS..A..E-IMPACT.B.-..A..CLAP-ENRICH.M.-R5`. By a separate model, that dam needs about six of the ten times that the longer search allows. A search for one that needs more than ten, and so shows a par that isn't the fewest, found none.

### What else was tried, and was right

The built page was driven in Chromium, with its real worker.

- 450 random dams and 336 of 2027's daily ones, made outside the browser, against a separate search of every melt. Each par is the fewest, and each copy is ready with the same par.
- Some 800 random melts, undos and reloads on the page, against the rules written afresh.
- Nearly thirty odd links, with the ends of the seeds and dates, and names with `+`, `&`, `#`, `%`, emoji and right-to-left marks, copied and opened with nothing saved.
- Keys while a dialog is open, Back while **Watch it** is asking, double clicks on Cancel, Next dam and Remove, two tabs on a draft, and the workshop with no network.
- The largest dam with the longest name, on screens of 390 by 844, 320 by 568 and 844 by 390.

The sounds weren't heard, and no other browser was tried.
