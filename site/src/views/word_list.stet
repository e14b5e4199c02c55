// The built-in list, for looking things up.
import widgets/dialog { Dialog }
import ../rules/words { all_words, is_word, words_starting_with }
import ./dialogs { DialogTitle }

const most_shown = 120
const shortest_words: List<Text> = all_words.filter(word => word.size == 2)

// These decide more melts than any others, so they're always in sight.
pub view ShortestWords(on.look_up) {
  <section class="shortest">
    <div class="title">
      <h3>"The two-letter words"</h3>
      <button class="link" on.click={on.look_up()}>"Look up a word"</button>
    </div>
    <p class="words">{shortest_words.join(" ")}</p>
  </section>
}

pub view WordList(on.close) {
  var typed = ""

  live wanted = @typed.trim().upper_ascii()
  live matches = words_starting_with(@wanted)
  live shown = @matches[..min(@matches.size, most_shown)].join(" ")

  <Dialog class="word-list" aria-label="The word list" on.close={on.close()}>
    <DialogTitle text="The word list" on.close={on.close()}/>
    <label>
      "Word"
      <input autofocus autocomplete="off" spellcheck="false" value={edit @typed}/>
    </label>
    <p role="status">{status_line(@wanted)}</p>
    <p class="words matches">
      {@shown}
      if @matches.size > most_shown { " and {(@matches.size - most_shown).with_commas()} more" }
    </p>
  </Dialog>
}

fn status_line(wanted: Str) -> Text {
  match wanted.char_count() {
    0 => "The list has {all_words.size.with_commas()} words."
    1 => "A single letter may always stand alone."
    else => if is_word(wanted) { "{wanted} is in the list." } else { "{wanted} isn’t in the list." }
  }
}
