// The Crossword Dam: melt letters from a wall of words until the lake drains into the valley.
import ./campaign
import ./game
import ./views/stage { Stage }

view Page() {
  <main class="dark">
    <Stage/>
    <aside>
      <h1>"The Crossword Dam"</h1>
      <p role="status">
        match game.dam.outcome() {
          :holding => <span>{game.notice.text(game.dam) else campaign.levels[0].tip}</span>
          :drained => "The lake is free"
          :flooded => "The village is flooded"
        }
      </p>
    </aside>
  </main>
}
