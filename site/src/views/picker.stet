// The list of dams to choose from.
import widgets/dialog { Dialog }
import ../campaign { levels }
import ../choice { Choice }
import ../game
import ../saved
import ../travel
import ./dialogs { DialogTitle }
import ./stars { Stars }

pub view Picker(on.close) {
  fn pick(choice: Choice) {
    if choice != game.choice { travel.go_to(choice) }
    on.close()
  }

  <Dialog class="picker" aria-label="Choose a dam" on.close={on.close()}>
    <DialogTitle text="Choose a dam" on.close={on.close()}/>
    <ol class="levels">
      for i, level in levels key i {
        choice = Choice.level(i)
        <li>
          <button
            class="plain dam"
            aria-current={choice == game.choice}
            autofocus={choice == game.choice}
            on.click={pick(choice)}
          >
            <span class="ordinal">{i + 1}</span>
            <span class="name">{level.name}</span>
            <small>"Par {level.puzzle.par()}" <Stars count={saved.best_on(choice)}/></small>
          </button>
        </li>
      }
    </ol>
  </Dialog>
}
