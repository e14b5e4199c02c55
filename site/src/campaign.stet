// The dams of the long gorge, easiest first. They were picked from many that the freezer made.
import ./rules/dam { Dam }
import ./rules/grid { Grid, Spot }
import ./rules/puzzle { Puzzle }

pub data Level { name: Text, tip: Text, puzzle: Puzzle }

// This runs when the page is built, so a dam whose order isn't safe stops the build. Each melt in
// `order` is two digits: its row and its column, counted from 0.
fn level(name: Str, tip: Str, picture: Str, order: Str) -> Level {
  grid = Grid.read(picture) else panic("{name} isn't a rectangle of known squares")
  dam = Dam.of(grid) else panic("{name} has a run that isn't a word")
  spots = order.words().list().map(digits => Spot { row: digits[0] - '0', column: digits[1] - '0' })
  puzzle = Puzzle.verify(dam, spots) else panic("the order for {name} isn't safe")
  Level { name, tip, puzzle }
}

pub const levels: List<Level> = [
  level(
    "First Thaw",
    "Let the lake into the valley by melting wet letters. Only real words may remain. "
      + "Try the P: SPROUT becomes S and ROUT.",
    "~~~~~~ SPROUT L..M.E A.HIDE BAIT.N ^^#___",
    "11 23 34",
  ),
  level(
    "Hornet Gap",
    "A letter where two words cross has to leave real words both across and down.",
    "~~~~~~ HORNET O..E.H R..A.E NEARLY __#^^^",
    "12 30 40",
  ),
  level(
    "Lamplight",
    "A gap that glows orange leads down to the village. Leave the letters round it alone.",
    "~~~~~~ PASTEL AN.A.I STABLE T..L.. E.WEB. ___#^^",
    "14 12 21 31",
  ),
  level(
    "The Loose Tooth",
    "If the letter that you want won’t go, shorten its word somewhere else first.",
    "~~~~~~ LAMENT .D.A.R SOUR.A I..LAD RUBY.E ___#^^",
    "14 11 12 32 51",
  ),
  level(
    "Butter Falls",
    "Water fills a whole gap at once, and may bring far-off letters within reach.",
    "~~~~~~ TICKET A.A..H BUTTER ..E.GO MARROW __#^^^",
    "14 34 33 42 50",
  ),
  level(
    "Orchid Shallows",
    "Two-letter words are the best wedges. Look for one at either end of a long word.",
    "~~~~~~~ ORCHID. A.HE.UP S.INNER I.N.I.O SHALLOW __#^^^^",
    "26 25 23 13 11 51",
  ),
  level(
    "The Long Search",
    "The straight way down isn’t always the way through.",
    "~~~~~~~ .SEARCH V.A.E.E E.S.C.A THEME.R OIL.N.T .D.ITCH ___#^^^",
    "15 24 43 11 41 51 50",
  ),
  level(
    "Dead Weight",
    "Try working backward from the last letter that has to go.",
    "~~~~~~~ MATCH.S ASH.EMU R.I.A.P RESERVE O...T.R WEIGHT. ___#^^^",
    "13 22 32 41 40 50 60",
  ),
  level(
    "Anthem Narrows",
    "A melt that’s allowed can still leave a word that nothing will shift.",
    "~~~~~~~ APART.. C.B.E.P H.SONAR EVENT.I .ANTHEM INTO..E __#^^^^",
    "11 35 44 43 41 53 51 61",
  ),
  level(
    "Blue Lagoon",
    "The quickest way out of this lake is through somebody’s kitchen.",
    "~~~~~~~ LAGOON. ..AM..P LAME..O .TENDON HER.O.D U...LIE BRACE.R ___#^^^",
    "13 14 33 11 30 45 41 43 71",
  ),
  level(
    "Baron’s Leap",
    "There are many ways in, and few ways on.",
    "~~~~~~~ FEWER.E .NOW..A BANE..S .B..SAT FLEET.E .E..A.R ..BARON ___#^^^",
    "44 45 64 23 33 54 10 30 50",
  ),
  level(
    "The Hayloft",
    "Water can go sideways, and even back up.",
    "~~~~~~~~ LOFT.USE .PORE.E. .ERA.HAT .R.CHOSE CART.SON ...OMEN. FLARE... ^^^^#___",
    "10 21 24 41 23 43 53 55 63 65",
  ),
  level(
    "Hearthside",
    "Most of this ice is holding up some other piece of it.",
    "~~~~~~~~ NORMAL.U .M..C..P BE.CHAIR ANTHEM.I T..O...G HEARTH.H E..E...T ___#^^^^",
    "24 42 14 13 11 41 40 50 60 70",
  ),
  level(
    "Western Wall",
    "The valley is narrow here, and the village is wide.",
    "~~~~~~~~ .PRAISE. B..G.C.S E.BARROW AM.I.ARE MAIN.PEA .T.S...T WESTERN. ^^^^^#__",
    "11 32 52 63 34 25 56 36 37 57 67",
  ),
  level(
    "Castle Gate",
    "The key to a gate may be kept on the far side of the castle.",
    "~~~~~~~~~ CASTLE..E ATE.E.I.A B.AGAINST .E.AS.C.E BLAME.HEN AM.E...R. D.ARCHWAY ____#^^^^",
    "37 46 44 26 24 22 21 20 30 50 60 70",
  ),
  level(
    "Nothing Doing",
    "It looks as if nothing will move. Something will.",
    "~~~~~~~~~ NOTHING.. .A...A.O. .S.CAPER. SILO.K.B. US.M.IRIS I.NEON.TO TOOTH...B ___#^^^^^",
    "47 45 34 21 31 41 42 62 43 63 73 71",
  ),
  level(
    "Dripping Ridge",
    "Fourteen melts, and not one to spare.",
    "~~~~~~~~~ PROFIT.E. O.DID.BAD RIDGE..TO E...A.MET .EXPLAIN. .A.O..N.B DRIP.HOME .L..TIRED ^^^^#____",
    "14 11 22 23 33 52 63 53 55 56 66 77 78 88",
  ),
  level(
    "The Last Lake",
    "This is the oldest ice in the gorge. Take your time.",
    "~~~~~~~~~ AGAIN.... .R.SOBER. LAB..A..S AT..SNAIL METHOD..Y B.REWARD. .TAR.G.E. ..MODERN. ^^^^^#___",
    "26 10 12 14 24 52 44 54 55 25 45 47 48 58",
  ),
]

// This replaces the first dam's tip once the player has taken it.
pub const second_tip = "The water has reached more letters. Head for the green gap over the valley, and keep the village dry."
