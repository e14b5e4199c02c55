// The rules, in the player's words.
import widgets/dialog { Dialog }
import widgets/shortcuts
import ../commands
import ../scoring { leeway }
import ./dialogs { DialogTitle }

pub view Help(on.close) {
  <Dialog class="help" aria-label="How to play" on.close={on.close()}>
    <DialogTitle text="How to play" on.close={on.close()}/>
    <p>"Open a channel from the lake to the valley, and keep the village dry."</p>
    <div class="examples">
      <Example word="STONE" gone={1} caption="S and ONE can both stay." is_allowed={true}/>
      <Example word="STONE" gone={2} caption="ST and NE aren’t words." is_allowed={false}/>
    </div>
    <ul>
      <li>"Only the white letters, which are touching the water, can melt."</li>
      <li>"Every run of two or more letters that’s left, across and down, has to be a word."</li>
      <li>"Water fills each gap that it shares an edge with. It can’t pass between corners."</li>
      <li>"Green gaps lead to the valley, and orange ones lead to the village."</li>
      <li>
        "Par is the fewest melts that will do. Match it with no help for three stars, "
        "or come within {leeway} of it for two."
      </li>
    </ul>
    <div class="keys">
      <p>"The arrow keys move about the dam, and Enter melts."</p>
      <shortcuts.Sheet commands={commands.all}/>
    </div>
  </Dialog>
}

view Example(word: Str, gone: Int, caption: Str, is_allowed: Bool) {
  <figure class.allowed={is_allowed}>
    <div class="blocks">
      for i, letter in word.bytes key i {
        if i == gone { <del>"{Char(letter)}"</del> } else { <span>"{Char(letter)}"</span> }
      }
    </div>
    <figcaption>{caption}</figcaption>
  </figure>
}
