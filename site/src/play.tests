import ./freezing { chosen_by }
import ./rules/helpers { at }

// `melt` picks among the melts that are allowed, and `poke` among all the squares.
type Step = melt(u8) | poke(u8) | undo | redo | start_over | hint | reveal | reload

fn spot_for(step: Step, dam: Dam) -> Spot? {
  spots = dam.grid.spots()
  allowed = spots.filter(spot => dam.refusal(spot) is none)
  match step {
    :melt(pick) if not allowed.is_empty() => allowed[Int(pick) % allowed.size]
    :poke(pick) => spots[Int(pick) % spots.size]
    else => none
  }
}

test "undo, redo and help agree with two plain lists" (steps: List<Step>) {
  var play = Play(chosen_by("2"))
  var done = List<Spot>(), undone = List<Spot>(), had_help = false
  for step in steps {
    match step {
      :melt(_) | :poke(_) => if spot_for(step, play.dam) is some(spot) {
        if play.dam.refusal(spot) is none {
          play.melt(spot)
          done.push(spot)
          undone.clear()
        } else {
          expect play.melt(spot) fails _
        }
      }
      :undo => {
        expect play.undo() == not done.is_empty()
        if done.pop() is some(spot) { undone.push(spot) }
      }
      :redo => {
        expect play.redo() == not undone.is_empty()
        if undone.pop() is some(spot) { done.push(spot) }
      }
      :start_over | :reveal => {
        if step == :reveal { _ = play.reveal_safe_order() } else { play.start_over() }
        done.clear()
        undone.clear()
        had_help = step == :reveal
      }
      :hint => {
        expect play.hint() == advise(play.dam)
        had_help = true
      }
      :reload => {
        play = Play.resume(chosen_by("2"), done, had_help)
        undone.clear()
      }
    }

    expect play.dam.melted == done and play.had_help == had_help
    expect play.can_undo() == not done.is_empty() and play.can_redo() == not undone.is_empty()
  }
}

test "resuming stops at a refused melt, even if later ones would be allowed" {
  play = Play.resume(chosen_by("1"), [at(1, 1), at(1, 1), at(2, 3)], false)
  expect play.dam.melted == [at(1, 1)]
}

// Makes a move as the page would.
fn Play.make(edit self, step: Step) {
  match step {
    :melt(_) | :poke(_) => if spot_for(step, @dam) is some(spot) and @dam.refusal(spot) is none {
      @melt(spot)
    }
    :undo => _ = @undo()
    :redo => _ = @redo()
    :start_over => @start_over()
    :hint => _ = @hint()
    :reveal => _ = @reveal_safe_order()
    :reload => self = Play.resume(@chosen, @dam.melted, @had_help)
  }
}

test "no move costs the player their melts, since one press takes it back" (steps: List<Step>) {
  var play = Play(chosen_by("2"))
  for step in steps {
    before = copy play.dam
    play.make(step)
    if play.dam == before { continue }
    var regretted = copy play
    regretted.make(if step == :undo { :redo } else { :undo })
    expect regretted.dam.melted == before.melted
  }
}
