# Reviews

## 2027-01-09, at 9ad5c1b

One bug was found, and it's rare. Rows and columns count from 1.

### Bug: on some homemade dams, following the hints goes round in a circle

**Input.** With nothing saved, open `?dam=own-LADDER.AT-......O.R-A.O.....A-.D.BAD..D-HAS..I.WE-IMPACT...-V.A..CLAP-ENRICH.T.-R5`, whose par is 10. Press Hint: "Melt the L in row 1, column 1. That leaves 9 to go." Melt that L, which leaves ADDER, and press Hint again.

**The right answer** names a melt that leaves 8 to go. The page has just said that nine melts will finish from here, and **Watch it** begins with the same L. The ticket has the added words count like any other in a hint, and README.md gives hints the longer search on such a dam. Before the words were added (0445008), ten hints in a row won this same link on par.

**What it did.** "No way through could be found from here. Undo, and ask again." After Undo, the hint is the L again, and then the same message. The player has lost the third star, is told to take back a right move, and gets no further by doing as the hints say.

`?dam=own-LADDER.O.-......A.P-O.A.....O-.D.BAD..P-HAS..I.ME-IMPACT.E.-..A..CLAP-ENRICH.N.-R5` does the same. Both were found by a search among large dams.

### For the owner to decide

README.md allows each of these. Each was seen, and could hurt a player.

- **A stale tab wipes a game.** Open dam 2 in two tabs, melt two letters in one, and only press Hint in the other. Reload the first: Melts is 0.
- **Undo is the only way back to cleared melts, and it doesn't last.** Melt two letters and press R, look at another dam, and return: Undo doesn't bring them back. Reloading during **Watch it** loses them too.
- **Edit a copy replaces the draft without asking.** After a reload, the old draft is gone for good.
- **A link with no name erases the name** in "Homemade", even of a dam that the player made.
- **A copy gives the whole answer for free.** On dam 2, Edit a copy, Play and Watch it. The same melts on dam 2 then earn three stars.
- **A hint can freeze the page for over two seconds,** on a desktop machine: `?dam=own-LADDER..G-O..OX.GAL-.O...TO.A-O..BAH.AD-.AS..A..E-IMPACT.B.-..A..CLAP-ENRICH.M.-R5`. By a separate model, that dam needs about six of the ten times that the longer search allows. A search for one that needs more than ten, and so shows a par that isn't the fewest, found none.

### What else was tried, and was right

The built page was driven in Chromium, with its real worker.

- 450 random dams and 336 of 2027's daily ones, made outside the browser, against a separate search of every melt. Each par is the fewest, and each copy is ready with the same par.
- Some 800 random melts, undos and reloads on the page, against the rules written afresh.
- Nearly thirty odd links, with the ends of the seeds and dates, and names with `+`, `&`, `#`, `%`, emoji and right-to-left marks, copied and opened with nothing saved.
- Keys while a dialog is open, Back while **Watch it** is asking, double clicks on Cancel, Next dam and Remove, two tabs on a draft, and the workshop with no network.
- The largest dam with the longest name, on screens of 390 by 844, 320 by 568 and 844 by 390.

The sounds weren't heard, and no other browser was tried.

## 2027-01-09, a second review, at 6b5c765

Three bugs were found. Each loses something that was saved, without warning, and each needs an unusual start. They were seen in Chromium, on the site that `stet release` builds. Each case begins with nothing saved, and rows and columns count from 1.

### Bug: a slow hint in one tab takes away stars that are won in another

**Input.**

1. In one tab, open `?dam=own-LADDER..G-O..OX.GAL-.O...TO.A-O..BAH.AD-.AS..A..E-IMPACT.B.-..A..CLAP-ENRICH.M.-R5`.
2. In a new tab, open `?dam=1`. Melt the P in row 1, and then the M in row 2.
3. In the first tab, press Hint, which took three or four seconds here.
4. While it's working, go to the second tab and melt the D in row 3. That wins, and Best shows three stars.

**The right answer** is that dam 1 keeps its three stars and its won game. By README.md, stars "are never taken away" (rule 5), and playing one dam "never changes the game that's saved for another" (rule 7).

**What it did.** When the hint arrived, Best on dam 1 went back to no stars. After a reload, dam 1 had two melts and no stars. That happened in three tries of three. The win has to come while the hint is working, and the first hint on each numbered dam took under a third of a second.

### Bug: in a single tab, Back can bring up an old game, which then replaces the saved one

**Input.** Open `?dam=2`. In the same tab, load the site's plain address, as a bookmark would, which opens dam 2 again. Melt the R in row 1, and then the R in row 3. Press the browser's Back button.

**The right answer** is dam 2 with its two melts. README.md says that the browser keeps "your melts and help on each dam, won or not, until you start that dam over". It makes an exception for two tabs, and there's only one here.

**What it did.** Melts is 0. A reload at once brings the two melts back, but after a press of Hint they're gone for good.

Help is lost in the same way, against rule 9. Open `?dam=2`, make those two melts, load the plain address, and press Hint: "Melt the N in row 4, column 1. It’s the last one." Press Back, and melt that N. The page says "3 melts, right on par.", and saves three stars where two are due.

### Bug: homemade links that are opened together don't all get into "Homemade"

**Input.** With `?dam=1` open, open these six at once in background tabs, as "Open all" does for a folder of bookmarks. Look at each tab, and then at the list of dams.

    ?dam=own-HAPPY.ART-.....A...-BIRTHDAY.-R8
    ?dam=own-WARRANT-.......-PATTERN-R6
    ?dam=own-PLANET-......-SUNLIT-L4
    ?dam=own-HORNET-O..E.H-R..A.E-NEARLY-L3
    ?dam=own-HEART-.....-PLANT-L3
    ?dam=own-PLANET-......-SUNLIT-L5

**The right answer** is six dams in "Homemade", which by README.md "has each that has been opened".

**What it did.** Every tab showed its dam, but only three to five were listed. Some were missing in all twelve tries. None went missing with two or three links at once, or with six that were 0.4 seconds apart.

### For the owner to decide

- **Holding H multiplies a slow hint.** README.md allows the page to wait for a hint, but it waits again for each repeat of the key. On the first bug's homemade dam, ten presses of H, repeating as a held key does for a third of a second, froze the page for 41 seconds.

### What else was tried, and was right

- Hints after random melts, outside the browser: some 6,600 positions on the eighteen dams, 150 Torrents and 168 daily dams. Wherever a hint named a melt, following the hints won in the promised number. Only one search gave up, and a search fifty times as long found no way there either.
- 1,200 random dams, made by this code and by the code before the thirty words (0445008). All kept their squares, and five have a lower par.
- 350 random steps among the list of dams, Cancel, Back, Forward, reloads, bad links, **Watch it** and the workshop. The page always matched its address, and lost no star.
- Storage that's full or blocked, where the page plays on and says that it can't save. A saved game in the first layout, and one with a melt outside the dam.
- Today's dam in the earliest and latest time zones, and with Thai, Persian and Arabic settings.
- Caps Lock, keys after the focused button is disabled or removed, quick taps, and a name that's too long or is typed by an input method.
- A tablet, a small phone on its side, forced colors, and a valley of one column.

The sounds weren't heard, and no other browser was tried.
