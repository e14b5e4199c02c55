// The score, the latest news and the buttons.
import browser
import icons { Icon }
import widgets/dialog
import widgets/toasts
import ../fresh_dams { new_seed }
import ../game
import ../link { Link }
import ../notice { result_text }
import ../saved
import ../travel
import ../workshop
import ./stars { Stars }

pub view Score() {
  <dl class="score">
    <div><dt>"Melts"</dt><dd>{game.dam.melted.size}</dd></div>
    <div><dt>"Par"</dt><dd>{game.puzzle.par()}</dd></div>
    <div><dt>"Best"</dt><dd><Stars count={saved.best_on(game.choice)}/></dd></div>
  </dl>
}

pub view News() {
  live outcome = game.dam.outcome()
  live has_begun = not game.dam.melted.is_empty()

  <div class="news {@outcome.name}" class.refused={game.notice is :refused(_, _)}>
    <div role="status">
      match @outcome {
        :holding => <p>{game.notice.text(game.dam) else game.choice.tip(@has_begun)}</p>
        :drained if game.is_watching => {
          <h3>"That’s the safe order."</h3>
          <p>"The numbers show it. Start over to try it yourself."</p>
        }
        :drained => {
          <h3>"The lake is free! " <Stars count={game.stars}/></h3>
          <p>{result_text(game.dam.melted.size, game.puzzle.par(), game.had_help)}</p>
        }
        :flooded => {
          <h3>"The village is flooded."</h3>
          <p>"Everyone got up the hill in time. Undo, and find another way down."</p>
        }
      }
    </div>
    if @outcome == :drained { <Onward/> }
  </div>
}

view Onward() {
  <div class="onward">
    <button class="primary" on.click={travel.go_to(Link(game.choice.next(new_seed())))}>
      "Next dam" <Icon name={icons.arrow_right}/>
    </button>
    if not game.is_watching {
      <button on.click={await share()}><Icon name={icons.link}/>"Challenge a friend"</button>
    }
  </div>
}

fn share() {
  result = result_text(game.dam.melted.size, game.puzzle.par(), game.had_help)
  if await Clipboard.write(
    "I drained {travel.game_link.title()}: {result} Can you? {window.location.href}"
  ) {
    toasts.show("Your result and a link to this dam are ready to paste.", kind: :success)
  } else {
    toasts.show(
      "This browser wouldn’t copy it. The page’s address leads to this dam.",
      kind: :error,
    )
  }
}

pub view Controls() {
  <div class="controls">
    <button disabled={not game.can_undo} on.click={game.undo()}>
      <Icon name={icons.undo_2}/>"Undo"
    </button>
    <button disabled={not game.can_redo} on.click={game.redo()}>
      <Icon name={icons.redo_2}/>"Redo"
    </button>
    <button disabled={not game.can_start_over} on.click={game.start_over()}>
      <Icon name={icons.snowflake}/>"Start over"
    </button>
    <button disabled={game.dam.outcome() != :holding} on.click={game.ask_for_hint()}>
      <Icon name={icons.lightbulb}/>"Hint"
    </button>
  </div>
}

pub view SafeOrderOffer() {
  fn offer() {
    detail = "This starts the dam over, and plays the answer from beginning to end."
    if await dialog.confirm("Show the safe order?", detail: detail, accept: "Show me") {
      game.demonstrate()
    }
  }

  <p class="verified">
    <Icon name={icons.shield_check}/>
    <span>
      "This dam has a verified safe order. "
      <button class="link" on.click={await offer()}>"Watch it"</button>
    </span>
  </p>
}

pub view CopyOffer() {
  <p class="copy">
    <Icon name={icons.hammer}/>
    <span>
      "Make it your own. "
      <button class="link" on.click={await workshop.edit_a_copy()}>"Edit a copy"</button>
    </span>
  </p>
}
