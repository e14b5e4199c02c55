import ./helpers/dams { chosen_by }
import ./rules/helpers { at }

// `melt` picks among the melts that are allowed, and `poke` among all the squares.
type Step = melt(u8) | poke(u8) | undo | redo | start_over | hint | reveal | reload

fn spot_for(step: Step, dam: Dam) -> Spot? {
  spots = dam.grid.spots()
  allowed = spots.filter(spot => dam.refusal(spot) is none)
  match step {
    :melt(pick) if not allowed.is_empty() => allowed[Int(pick) % allowed.size]
    :poke(pick) => spots[Int(pick) % spots.size]
    else => none
  }
}

// The rules a second time, with a list of moves where the code has a list of positions.
type Move = melted(Spot) | cleared(melts: List<Spot>, had_help: Bool)

data PlainGame {
  melts: List<Spot> = [],
  had_help: Bool = false,
  done: List<Move> = [],
  undone: List<Move> = [],
}

fn PlainGame.melt(edit self, spot: Spot) {
  @melts.push(spot)
  @done.push(:melted(spot))
  @undone.clear()
}

fn PlainGame.clear_melts(edit self) {
  @done.push(:cleared(@melts, @had_help))
  @melts = []
}

fn PlainGame.start_over(edit self) -> ignorable Bool {
  if @melts.is_empty() and not @had_help { return false }
  if not @melts.is_empty() { @clear_melts() }
  @had_help = false
  @undone.clear()
  true
}

fn PlainGame.undo(edit self) -> Bool {
  move = @done.pop() else return false
  match move {
    :melted(_) => _ = @melts.pop()
    :cleared(melts, had_help) => {
      @melts = melts
      @had_help = @had_help or had_help
    }
  }

  @undone.push(move)
  true
}

fn PlainGame.redo(edit self) -> Bool {
  move = @undone.pop() else return false
  match move {
    :melted(spot) => {
      @melts.push(spot)
      @done.push(:melted(spot))
    }
    :cleared(_, _) => @clear_melts()
  }

  true
}

test "undo, redo, starting over and help agree with two plain lists" (steps: List<Step>) {
  var play = Play(chosen_by("2")), plain = PlainGame {}
  for step in steps {
    match step {
      :melt(_) | :poke(_) => if spot_for(step, play.dam) is some(spot) {
        if play.dam.refusal(spot) is none {
          play.melt(spot)
          plain.melt(spot)
        } else {
          expect play.melt(spot) fails _
        }
      }
      :undo => expect play.undo() == plain.undo()
      :redo => expect play.redo() == plain.redo()
      :start_over => expect play.start_over() == plain.start_over()
      :reveal => {
        _ = play.reveal_safe_order()
        plain.start_over()
        plain.had_help = true
      }
      :hint => {
        expect play.hint() == advise(play.dam)
        plain.had_help = true
      }
      :reload => {
        play = Play.resume(chosen_by("2"), plain.melts, plain.had_help)
        plain.done = plain.melts.map(spot => Move.melted(spot))
        plain.undone.clear()
      }
    }

    expect play.dam.melted == plain.melts and play.had_help == plain.had_help
    expect play.can_undo() == not plain.done.is_empty()
    expect play.can_redo() == not plain.undone.is_empty()
  }
}

test "Undo goes back through every earlier start, however many there have been" {
  var play = Play(chosen_by("2"))
  play.melt(at(1, 4))
  for _ in 0..2000 {
    play.start_over()
    play.melt(at(1, 2))
  }

  for _ in 0..4000 { expect play.undo() }
  expect play.dam.melted == [at(1, 4)]
}

test "resuming stops at a refused melt, even if later ones would be allowed" {
  play = Play.resume(chosen_by("1"), [at(1, 1), at(1, 1), at(2, 3)], false)
  expect play.dam.melted == [at(1, 1)]
}

// Makes a move as the page would.
fn Play.make(edit self, step: Step) {
  match step {
    :melt(_) | :poke(_) => if spot_for(step, @dam) is some(spot) and @dam.refusal(spot) is none {
      @melt(spot)
    }
    :undo => _ = @undo()
    :redo => _ = @redo()
    :start_over => @start_over()
    :hint => _ = @hint()
    :reveal => _ = @reveal_safe_order()
    :reload => self = Play.resume(@chosen, @dam.melted, @had_help)
  }
}

test "no move costs the player their melts, since one press takes it back" (steps: List<Step>) {
  var play = Play(chosen_by("2"))
  for step in steps {
    before = copy play.dam
    play.make(step)
    if play.dam == before { continue }
    var regretted = copy play
    regretted.make(if step == :undo { :redo } else { :undo })
    expect regretted.dam.melted == before.melted
  }
}
