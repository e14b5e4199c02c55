// The Crossword Dam: melt letters from a wall of words until the lake drains into the valley.
import widgets/shortcuts
import ./campaign
import ./commands
import ./views/panel { Controls, News, Score }
import ./views/preview { Preview }
import ./views/stage { Stage }

var listener = shortcuts.Listener()

fn press(event: KeyEvent) {
  if @listener.press(event, commands.all + commands.alternatives) is some(action) {
    commands.run(action)
  } else {
    stage.move_by_arrow(event)
  }
}

view Page() {
  <main class="dark" on.keydown={press(event)}>
    <header>
      <h1>"The Crossword Dam"</h1>
    </header>
    <Stage/>
    <aside>
      <div class="heading">
        <hgroup>
          <p>"Dam 1 of {campaign.levels.size}"</p>
          <h2>{campaign.levels[0].name}</h2>
        </hgroup>
        <Score/>
      </div>
      <News/>
      <Controls/>
      <Preview/>
    </aside>
  </main>
}
