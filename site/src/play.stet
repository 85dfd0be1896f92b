// The screen on which one kolam is played.
import icons { Icon }
import ./attempt { Attempt }
import ./board { Board }
import ./picks { Pick }
import ./places
import ./session { Session }

pub view Play(pick: Pick) {
  var game = Session(Attempt(Frozen.of(pick.kolam())))

  <title>"{places.title(pick)} · One Line Around the Dots"</title>
  <div class="play">
    <header>
      <a class="button ghost icon" href={places.home} aria-label="All kolam">
        <Icon name={icons.arrow_left}/>
      </a>
      <hgroup>
        <p>{places.caption(pick)}</p>
        <h1>{places.title(pick)}</h1>
      </hgroup>
    </header>
    <div class="floor">
      <Board session={@game} on.mark={@game.set(value.0, value.1)}/>
    </div>
    <aside>
      if pick.lesson() is some(lesson) { <p class="lesson">{lesson}</p> }
    </aside>
  </div>
}
