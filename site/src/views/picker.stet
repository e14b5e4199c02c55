// The list of dams to choose from.
import icons { Icon }
import widgets/dialog { Dialog }
import ../campaign { levels }
import ../choice { Choice, Wilderness }
import ../fact { Entry }
import ../fresh_dams { new_seed, todays_dam }
import ../link { Link }
import ../listed_par { todays_par }
import ../saved
import ../travel
import ./dialogs { DialogTitle }
import ./stars { Stars }

pub view Picker(on.close) {
  var today = todays_dam()

  fn pick(choice: Choice, name: Str = "") {
    travel.go_to(Link(choice, name))
    on.close()
  }

  <Dialog class="picker" aria-label="Choose a dam" on.close={on.close()}>
    <DialogTitle text="Choose a dam" on.close={on.close()}/>
    <h3>"Freshly frozen"</h3>
    <div class="fresh">
      <DamButton
        name="Today’s dam"
        aria-current={travel.is_playing(@today)}
        on.click={pick(@today)}
      >
        view badge() { <Icon name={icons.sunrise}/> }
        view details() { <Stars count={saved.best_on(@today)}/> }
      </DamButton>
      for kind in Wilderness.all {
        <DamButton name={kind.title} on.click={pick(:wild(kind, new_seed()))}>
          view badge() { <Icon name={icons.dices}/> }
          view details() {
            <span>
              "Random, " <span class="size">"{kind.recipe.width} × {kind.recipe.height}"</span>
            </span>
          }
        </DamButton>
      }
    </div>
    <div class="title">
      <h3>"Homemade"</h3>
      <button
        class="small"
        on.click={
          travel.go_to_workshop()
          on.close()
        }
      >
        <Icon name={icons.plus}/>"Make a dam"
      </button>
    </div>
    <ul class="homemade" tabindex="-1">
      for entry in saved.homemade {
        link = Link(Choice.from_key(entry.dam) else continue, entry.name)
        <HomemadeRow entry={entry} link={link} on.pick={pick(link.choice, link.name)}/>
      }
    </ul>
    if saved.homemade.is_empty() {
      <p class="muted">"Homemade dams are listed here once you’ve opened them."</p>
    }
    <h3>"The long gorge"</h3>
    <ol class="levels">
      for i, level in levels key i {
        choice = Choice.level(i)
        <li>
          <DamButton
            name={level.name}
            aria-current={travel.is_playing(choice)}
            autofocus={travel.is_playing(choice)}
            on.click={pick(choice)}
          >
            view badge() { "{i + 1}" }
            view details() {
              "Par {level.puzzle.par()}" <Stars count={saved.best_on(choice)}/>
            }
          </DamButton>
        </li>
      }
    </ol>
  </Dialog>
}

view HomemadeRow(entry: Entry, link: Link, on.pick) {
  live par = todays_par(entry)

  <li>
    <DamButton
      name={link.title()}
      aria-current={travel.is_playing(link.choice)}
      on.click={on.pick()}
    >
      view badge() { <Icon name={icons.hammer}/> }
      view details() {
        if @par.value is some(melts) { "Par {melts}" } else { "Par …" }
        <Stars count={saved.best_on(link.choice)}/>
      }
    </DamButton>
    <button
      class="ghost icon"
      aria-label="Remove {link.title()}"
      data-tip="Remove from the list"
      on.click={saved.remove_homemade(entry.dam)}
    >
      <Icon name={icons.trash_2}/>
    </button>
  </li>
}

view DamButton(name: Str, badge: view(), details: view(), ...button) {
  <button class="plain dam" ...>
    <span class="ordinal">badge()</span>
    <span class="name">{name}</span>
    <small>details()</small>
  </button>
}
