// A link names a dam by its number, date or seed, and stars and melts are saved under that name.
// If a test here fails, links that have been sent may now lead to other dams. Undo the change, or
// if it's worth that price, record the new answers and say so in the commit.
import codec
import sha256 { sha256 }
import test_tabs
import ./campaign { levels }
import ./helpers/dams { chosen_by }
import ./helpers/game_page { open_game, square }
import ./rules/words { Edition, all_words, building_words }

fn dam_behind(key: Str) -> Text {
  puzzle = chosen_by(key).puzzle
  "{puzzle.dam.grid.picture().replace("\n", " ")}, par {puzzle.par()}"
}

test dam_behind {
  "brook-1"          => "~~~~~~ ASPIRE T..R.. TUTOR. I..N.. CLAY.. ___#^^, par 5"
  "brook-4294967295" => "~~~~~~ A.W.E. GROWL. E.M.B. D.ATOM .SNOWY ^^^#__, par 5"
  "river-42"         => "~~~~~~~ ..OFFER HEAL..A .PRIEST .I.N.C. .CATER. ..I.YAM .SLEEPY ^^^^#__, par 8"
  "torrent-999999"   => "~~~~~~~~~ .E.HAVEN. .BEAM.VOW .B.L..E.E C.SOBER.B ASH..L..S P.ALSO..I E.L.APART RELATE..E ^^^^^#___, par 8"
  "2027-01-09"       => "~~~~~~~~ GLOBE..T H.READER O.C.R..A S.HALT.I THAN.E.L ..R.MADE BADGE..R ___#^^^^, par 8"
  "1969-12-31"       => "~~~~~~~~ ATOM.P.S MEN.WASH IN.R.TOE DO.O.TO. .RACKET. ...K.R.. CANYON.. ___#^^^^, par 9"
  "9999-12-31"       => "~~~~~~~~ .FURTHER ..P.E..I SAP.EPIC OMEN.E.H L.ROTATE I....C.S DREAMER. ___#^^^^, par 9"
}

// By the original list, these had par 8 and 10.
test "an added word can lower a dam's par, and leaves its squares alone" {
  expect dam_behind("2027-03-05")
    == "~~~~~~~~ OPT..M.S .E.THANK .ASHEN.I .S.A.S.L .ANTHILL .N.C.O.. .T.HANDY ^^^^^#__, par 6"
  expect dam_behind("torrent-464")
    == "~~~~~~~~~ USAGE.... .A...USE. BLACK.H.H .AM..SODA ADORE.W.N ..U..HEAD PANTHER.L ..TOE...E ___#^^^^^, par 6"
}

fn fingerprint(lines: [Text]) -> Text { codec.hex(sha256(lines.join("\n"))[..8]) }

// A small change to the freezer may alter only one dam in ten, so this takes in many.
test "the first twenty dams of each kind are as they were" {
  set_time_limit(120s)
  (prefix, expected) = each(
    ("brook-", "20b2a21783e5b92a"),
    ("river-", "aaa0cfca8d26c7d0"),
    ("torrent-", "c7f9cbdbcceaf127"),
    ("2027-01-", "1daa1eb69ce773f3"),
  )
  dams = List.filled_by(20, i => dam_behind("{prefix}{(i + 1).zero_pad(2)}"))
  expect fingerprint(dams) == expected
}

// One word more or less may alter only a rare dam, so the list itself is pinned. The freezer also
// depends on the order of the words that it builds with.
test "the original word list is as it was" {
  expect fingerprint(building_words) == "7cb912c342f44320"
  expect fingerprint(all_words.filter(word => Edition.original.has(word))) == "0e10258a0c5f3558"
}

// Dams can be added at the end.
test "the eighteen dams are as they were, and in the same order" {
  expect fingerprint(levels[..18].map(level => level.puzzle.dam.grid.picture()))
    == "a9a292f9648550a9"
}

// The tests above run as native code, and a player's dam is made by JavaScript.
test "a browser makes the same dams" with test_tabs {
  set_time_limit(120s)
  key = each("river-42", "2027-01-09")
  tab = open_game("/?dam={key}")
  grid = chosen_by(key).puzzle.dam.grid
  for spot in grid.spots().filter(spot => 0 < spot.row < grid.height() - 1) {
    name = tab.name_of(square(spot.row, spot.column + 1))
    match grid.at(spot) {
      :letter(letter) => expect name.starts_with("{Char(letter)},")
      else => expect name.starts_with("Water,") or name.starts_with("Dry gap,")
    }
  }
}
