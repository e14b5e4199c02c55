// Opens the dam that the address names, so that links and the Back button work.
import router
import ./campaign
import ./choice { Choice }
import ./game
import ./saved

live requested = Choice.from_key(router.query("dam") else "")

pub fn go_to(choice: Choice) { router.push("?dam={choice.key()}") }

task open_requested {
  restart on @requested

  choice = @requested else {
    last = Choice.from_key(saved.attempt.dam) else Choice.level(0)
    router.replace("?dam={last.key()}")
    return
  }

  match choice {
    :level(index) => game.open(choice, campaign.levels[index].puzzle)
  }
}
