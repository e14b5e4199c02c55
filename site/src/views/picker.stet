// The list of dams to choose from.
import icons { Icon }
import widgets/dialog { Dialog }
import ../campaign { levels }
import ../checking { check_aside }
import ../choice { Choice, Wilderness }
import ../fact { Entry }
import ../fresh_dams { new_seed, todays_dam }
import ../link { Link }
import ../rules/design { Design }
import ../rules/runs { is_loosened_by_added_words }
import ../saved
import ../travel
import ./dialogs { DialogTitle }
import ./stars { Stars }

pub view Picker(on.close) {
  var today = todays_dam()

  fn pick(choice: Choice, name: Str = "") {
    travel.go_to(Link(choice, name))
    on.close()
  }

  <Dialog class="picker" aria-label="Choose a dam" on.close={on.close()}>
    <DialogTitle text="Choose a dam" on.close={on.close()}/>
    <h3>"Freshly frozen"</h3>
    <div class="fresh">
      <button class="plain dam" aria-current={travel.is_playing(@today)} on.click={pick(@today)}>
        <span class="ordinal"><Icon name={icons.sunrise}/></span>
        <span class="name">"Today’s dam"</span>
        <small><Stars count={saved.best_on(@today)}/></small>
      </button>
      for kind in Wilderness.all {
        <button class="plain dam" on.click={pick(:wild(kind, new_seed()))}>
          <span class="ordinal"><Icon name={icons.dices}/></span>
          <span class="name">{kind.title}</span>
          <small>
            <span>
              "Random, " <span class="size">"{kind.recipe.width} × {kind.recipe.height}"</span>
            </span>
          </small>
        </button>
      }
    </div>
    <div class="title">
      <h3>"Homemade"</h3>
      <button
        class="small"
        on.click={
          travel.go_to_workshop()
          on.close()
        }
      >
        <Icon name={icons.plus}/>"Make a dam"
      </button>
    </div>
    <ul class="homemade" tabindex="-1">
      for entry in saved.homemade {
        link = saved.link_to(entry.dam) else continue
        <li>
          <button
            class="plain dam"
            aria-current={travel.is_playing(link.choice)}
            on.click={pick(link.choice, link.name)}
          >
            <span class="ordinal"><Icon name={icons.hammer}/></span>
            <span class="name">{link.title()}</span>
            <small><HomemadePar entry={entry}/> <Stars count={saved.best_on(link.choice)}/></small>
          </button>
          <button
            class="ghost icon"
            aria-label="Remove {link.title()}"
            data-tip="Remove from the list"
            on.click={saved.remove_homemade(entry.dam)}
          >
            <Icon name={icons.trash_2}/>
          </button>
        </li>
      }
    </ul>
    if saved.homemade.is_empty() {
      <p class="muted">"Homemade dams are listed here once you’ve opened them."</p>
    }
    <h3>"The long gorge"</h3>
    <ol class="levels">
      for i, level in levels key i {
        choice = Choice.level(i)
        <li>
          <button
            class="plain dam"
            aria-current={travel.is_playing(choice)}
            autofocus={travel.is_playing(choice)}
            on.click={pick(choice)}
          >
            <span class="ordinal">{i + 1}</span>
            <span class="name">{level.name}</span>
            <small>"Par {level.puzzle.par()}" <Stars count={saved.best_on(choice)}/></small>
          </button>
        </li>
      }
    </ol>
  </Dialog>
}

// The stored par may date from before words were added, so where they could lower it, it's found
// again.
view HomemadePar(entry: Entry) {
  var found: Int? = none

  live design = Design.from_key(entry.dam)
  live is_in_doubt = @design is some(it) and is_loosened_by_added_words(it.grid())

  task recheck {
    run while @is_in_doubt

    @found = await current_par(@design else return)
  }

  if not @is_in_doubt {
    "Par {entry.par}"
  } else if @found is some(par) {
    "Par {par}"
  } else {
    "Par …"
  }
}

fn current_par(take design: Design) -> Int? {
  :ready(puzzle) = (await check_aside(design)).verdict else return none
  puzzle.par()
}
