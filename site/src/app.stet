// The Crossword Dam: melt letters from a wall of words until the lake drains into the valley.
import icons { Icon }
import widgets/dialog { ConfirmDialog }
import widgets/shortcuts
import widgets/toasts { ToastList }
import widgets/tooltips { Tooltips }
import ./choice
import ./commands
import ./game
import ./listed_par
import ./play
import ./preparing
import ./rules/puzzle
import ./saved
import ./search/advice
import ./search/solver
import ./search/verdict
import ./sound
import ./store
import ./travel
import ./views/dialogs { Checking, Freezing }
import ./views/draft_panel { DraftPanel }
import ./views/draft_stage { DraftStage }
import ./views/help { Help }
import ./views/panel { Controls, CopyOffer, News, SafeOrderOffer, Score }
import ./views/picker { Picker }
import ./views/preview { Preview }
import ./views/stage { Stage }
import ./views/word_list { ShortestWords, WordList }
import ./workshop

// Whatever a handler does, storage changes only in these ways.
claim never uses Storage.set except [
  saved.record,
  saved.record_opening,
  saved.list_homemade,
  saved.remove_homemade,
  sound.toggle,
  workshop.store_draft,
]

// Stars, games and the homemade list are saved a fact at a time, so no tab can undo another's.
claim never uses Storage.set except [store.write, sound.toggle, workshop.store_draft]

// The one way to a hint, or to the safe order, is the one that counts it as help.
claim never uses puzzle.Puzzle.answer except [play.Play.reveal_safe_order]
claim never uses advice.advise except [play.Play.hint]
claim never uses solver.solve except [play.Play.hint, choice.Making.work, verdict.check_design]

// A verdict on a half-melted dam would be a free hint, so only a draft, a link or a listed dam gets
// one.
claim never uses verdict.check_design except [preparing.prepare, workshop.search, listed_par.search]

// That help counts against the player's own game, and not a spare one.
claim never uses play.Play.hint except [game.ask_for_hint]
claim never uses play.Play.reveal_safe_order except [game.demonstrate]

type Overlay = picker | word_list | help

var overlay: Overlay? = none
var listener = shortcuts.Listener()

fn press(event: KeyEvent) {
  if travel.is_in_workshop {
    draft_stage.press(event)
  } else if @listener.press(event, commands.all + commands.alternatives) is some(action) {
    commands.run(action)
  } else {
    stage.move_by_arrow(event)
  }
}

view Page() {
  <main class="dark" class.workshop={travel.is_in_workshop} on.keydown={press(event)}>
    <header>
      <h1>"The Crossword Dam"</h1>
      <button class="small" on.click={@overlay = :picker}><Icon name={icons.map}/>"Dams"</button>
      <HeaderButton
        label="How to play"
        icon={icons.circle_question_mark}
        on.click={@overlay = :help}
      />
      <HeaderButton
        label={if sound.is_muted { "Turn sound on" } else { "Turn sound off" }}
        icon={if sound.is_muted { icons.volume_x } else { icons.volume_2 }}
        on.click={sound.toggle()}
      />
    </header>
    if travel.is_in_workshop { <Workshop/> } else { <Game/> }
    if @overlay is some(overlay) {
      match overlay {
        :picker => <Picker on.close={@overlay = none}/>
        :word_list => <WordList on.close={@overlay = none}/>
        :help => <Help on.close={@overlay = none}/>
      }
    }
    if preparing.delay is some(delay) {
      match delay {
        :freezing(share) => <Freezing share={share} on.cancel={travel.cancel()}/>
        :checking => <Checking on.cancel={travel.cancel()}/>
      }
    }
    <ConfirmDialog/>
    <ToastList/>
    <Tooltips/>
  </main>
}

view Game() {
  <Stage/>
  <aside>
    <div class="heading">
      <hgroup>
        <p>{game.choice.caption()}</p>
        <h2>{travel.game_link.title()}</h2>
      </hgroup>
      <Score/>
    </div>
    <News/>
    <Controls/>
    <Preview/>
    <ShortestWords on.look_up={@overlay = :word_list}/>
    <SafeOrderOffer/>
    <CopyOffer/>
  </aside>
}

view Workshop() {
  <DraftStage/>
  <aside><DraftPanel on.look_up={@overlay = :word_list}/></aside>
}

view HeaderButton(label: Str, icon: icons.Drawing, ...button) {
  <button class="ghost icon" aria-label={label} data-tip={label} ...><Icon name={icon}/></button>
}
