// Goes from one dam to another, and to the workshop. Each move changes the address, and the page
// then opens what that names, so that links and the Back button work.
import router
import ./address
import ./back_and_forward
import ./choice { Choice }
import ./complaint
import ./game
import ./link { Link }
import ./notice { fault_text }
import ./preparing
import ./saved

// Until there's one, the game only has the first dam as a stand-in.
var opened: Link? = none

// The dam that the page is returning to by itself. That isn't opening its link, so it doesn't bring
// back a homemade dam that the player has removed from the list.
var returning_to: Choice? = none

pub live game_link = @opened else Link(game.choice)

// The workshop stays until a dam is ready to take its place.
pub var is_in_workshop = address.requested == :workshop

pub fn is_playing(choice: Choice) -> Bool { not @is_in_workshop and choice == game.choice }

pub fn go_to(link: Link) {
  if address.requested != :dam(link) { router.push(link.address()) }
}

pub fn go_to_workshop() {
  if address.requested != :workshop { router.push(address.of_workshop) }
}

pub fn leave_workshop() { return_to(way_back(), :push) }

// Returns to the player's game or the workshop, without the dam that's being made or checked.
pub fn cancel() {
  // Unless it has just been picked, the address may be the only way to its dam, so Back keeps it.
  was_just_picked = (@opened is not none or @is_in_workshop) and router.arrival == :pushed
  step = if was_just_picked { Step.back } else { Step.push }
  if @is_in_workshop { step.go(address.of_workshop) } else { return_to(way_back(), step) }
}

// The player's game, or the first dam if their game is the one that can't be had.
fn way_back() -> Link {
  if @opened is some(link) { return link }
  is_refused = address.requested is :dam(link) and link.choice == saved.last_played.choice
  if is_refused { Link(:level(0)) } else { saved.last_played }
}

fn return_to(link: Link, step: Step) {
  @returning_to = link.choice
  step.go(link.address())
}

// What a move does to the browser's history.
type Step = push | replace | back

fn Step.go(self, to: Href) {
  match self {
    :push => router.push(to)
    :replace => router.replace(to)
    :back => back_and_forward.step_back(to)
  }
}

task open_requested {
  restart on address.requested

  preparing.end_delay()
  returned_to = @returning_to.take()
  match address.requested {
    :nothing => return_to(saved.last_played, :replace)
    :unknown => turn_back("That link names no dam.")
    :workshop => {
      game.put_aside()
      @is_in_workshop = true
    }
    :dam(link) => await open(copy link, should_list: link.choice != returned_to)
  }
}

fn open(take link: Link, should_list: Bool) {
  if @opened?.choice != link.choice {
    chosen = await preparing.prepare(link.choice) catch fault {
      return turn_back("That link’s dam isn’t ready. {fault_text(fault)}")
    }

    game.open(chosen)
  }

  if should_list and link.choice is :own(_) { saved.list_homemade(link, game.puzzle.par()) }
  @opened = link
  @is_in_workshop = false
}

fn turn_back(reason: Str) {
  complaint.show(reason)
  return_to(way_back(), :replace)
}
