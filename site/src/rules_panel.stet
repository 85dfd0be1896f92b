// The panel beside the board that explains the rules and the keys to the player.
import widgets/shortcuts
import ./curves
import ./grid { Point }
import ./keys
import ./overlays { PencilSquares, RouteNumbers }
import ./picture
import ./pieces { Pieces }
import ./puzzle { Puzzle }
import ./strands { Coloring }

const both_choices = picture.read_puzzle("o x o | o")
const dot_clue = picture.read_puzzle("o x 2 x o")
const return_clue = picture.read_puzzle("o ↗2 o x o")

pub view RulesPanel() {
  <section class="rules" aria-label="Rules">
    <Rule example={both_choices}>
      "Each gap holds a " <b>"crossing"</b> " or a pair of " <b>"turns"</b> ". Tap it to change it."
    </Rule>
    <Rule example={dot_clue}>"A " <b>"numbered dot"</b> " has that many crossings beside it."</Rule>
    <Rule example={return_clue}>
      "Leave a "
      <b>"marked crossing"</b>
      " by its arrow, and the line passes that many gaps before it’s back. Every pass counts, whether it crosses or turns, but the outer rim doesn’t. Tap the mark to count along."
    </Rule>
    <Rule example={both_choices} pencil={both_choices.start.shape.gaps}>
      <b>"Pencil"</b>
      " starts a trial, whose marks lie on squares, with the oldest, your "
      <b>"guess"</b>
      ", on the white one. Keep them, rub them out, or rule out the guess to ink its other choice."
    </Rule>
    <details>
      <summary>"Keys"</summary>
      <p>
        "On the board, the arrow keys move between gaps. "
        <kbd>"X"</kbd>
        " makes a crossing, "
        <kbd>"O"</kbd>
        " makes turns, and "
        <kbd>"Delete"</kbd>
        " opens a gap again. A right click goes straight to turns."
      </p>
      <shortcuts.Sheet commands={keys.all}/>
    </details>
  </section>
}

view Rule(example: Puzzle, pencil: [Point] = [], children: view()) {
  live figure = example.start
  live extent = curves.extent(@figure)

  <div class="rule">
    <svg viewBox="0 0 {@extent.0} {@extent.1}" aria-hidden="true">
      <PencilSquares figure={@figure} pencil={pencil}/>
      <Pieces puzzle={example} figure={@figure} coloring={Coloring().carried_to(@figure)}/>
      for clue in example.return_clues key clue.gap().index() {
        <RouteNumbers figure={@figure} clue={clue}/>
      }
    </svg>
    <p>children()</p>
  </div>
}
