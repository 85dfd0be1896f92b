import ./attempt { Attempt }
import ./board { Board }
import ./maker
import ./session { Session }

var game = Session(Attempt(Frozen.of(maker.make(:medium, 1))))

view Page() {
  <main class="floor dark">
    <Board session={@game} on.mark={@game.set(value.0, value.1)}/>
  </main>
}
