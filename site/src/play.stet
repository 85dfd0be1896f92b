// The layout of the screen on which one kolam is played.
import icons { Icon }
import ./board { Board }
import ./finished { Finished }
import ./game { saved_game }
import ./keys { keyboard }
import ./picks { Pick }
import ./places
import ./rules_panel { RulesPanel }
import ./status { SaveNotice, Status }
import ./switches { Switches }
import ./tools { Tools, TrialTools }

pub view Play(pick: Pick) {
  var tracings = 0

  live game = saved_game(pick)
  live listener = keyboard(on.command: @game.run(value))
  live is_solved = @game.session.attempt.is_solved()

  <title>"{places.title(pick)} · One Line Around the Dots"</title>
  <main class="play" class.teaching={pick.lesson() is not none} on.keydown={@listener.press(event)}>
    <header>
      <a class="button ghost icon" href={places.home} aria-label="All kolam">
        <Icon name={icons.arrow_left}/>
      </a>
      <hgroup>
        <p>{places.caption(pick)}</p>
        <h1>{places.title(pick)}</h1>
      </hgroup>
    </header>
    <div class="floor" class.dawn={@is_solved}>
      <Board
        session={@game.session}
        shows_flags={switches.shows_flags}
        shows_labels={switches.shows_labels}
        tracings={@tracings}
        on.command={@game.run(value)}
      />
    </div>
    <aside>
      <Tools session={@game.session} on.command={@game.run(value)}/>
      if not @is_solved {
        <TrialTools session={@game.session} on.command={@game.run(value)}/>
      }
      <SaveNotice/>
      if @is_solved {
        <Finished pick={pick} answer={@game.session.attempt.figure} on.trace={@tracings += 1}/>
      } else {
        <div class="words">
          if pick.lesson() is some(lesson) { <p class="lesson">{lesson}</p> }
          <Status session={@game.session}/>
        </div>
        <Switches/>
        <RulesPanel/>
      }
    </aside>
  </main>
}
