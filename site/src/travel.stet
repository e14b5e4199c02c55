// Opens the dam that the address names, so that links and the Back button work.
import router
import ./campaign
import ./choice { Choice }
import ./game

live requested = Choice.from_key(router.query("dam") else "")

pub fn go_to(choice: Choice) { router.push("?dam={choice.key()}") }

task open_requested {
  restart on @requested

  choice = @requested else {
    router.replace("?dam=1")
    return
  }

  match choice {
    :level(index) => game.open(choice, campaign.levels[index].puzzle)
  }
}
