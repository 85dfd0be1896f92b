// The first screen: what the puzzle is, and the kolam to choose from.
import icons { Icon }
import random
import ./book
import ./designs
import ./drawing { Miniature, Showpiece }
import ./figure { Figure }
import ./maker { Level }
import ./picks { BookIndex }
import ./places
import ./progress
import ./status { SaveNotice }

// Each visit has a different one.
fn invent_showpiece() -> Figure {
  var rng = random.new(Random.below(picks.seed_limit))
  designs.invent([1, 3, 5, 7, 5, 3, 1], [:two_mirrors], edit rng)
}

// `is_lost` is for an address that names no kolam.
pub view Home(is_lost: Bool) {
  var today = places.today()
  var showpiece = invent_showpiece()

  live is_today_finished = progress.is_finished(:daily(@today))

  // The page may be left open overnight.
  task follow_date {
    loop {
      await sleep(1m)
      @today = places.today()
    }
  }

  <title>"One Line Around the Dots"</title>
  <main class="home">
    if is_lost {
      <p class="alert" role="alert">
        "There’s no kolam at that address, but here are some others."
      </p>
    }
    <SaveNotice/>
    <header class="welcome">
      <div>
        <h1>"One Line Around the Dots"</h1>
        <p>
          "At dawn in South India, kolam are drawn on the threshold in rice flour. Some are a single line that weaves around a grid of dots. Decide where it crosses itself and where it turns away, so that it circles every dot and closes as one stroke."
        </p>
        <div class="row">
          if picks.next_in_book(0, progress.is_finished) is some(index) {
            <a class="button primary" href={places.address(:in_book(index))}>
              if index == 0 { "Begin" } else { "Go on to {book.patterns[index].title}" }
            </a>
          }
          <a class="button" href={places.address(:daily(@today))}>
            <Icon name={if @is_today_finished { icons.check } else { icons.sunrise }}/>
            "Today’s kolam"
            if @is_today_finished { <span class="sr-only">", finished"</span> }
          </a>
        </div>
      </div>
      <Showpiece answer={@showpiece}/>
    </header>
    <div class="chapters">
      for chapter, title in book.chapters key chapter {
        <section>
          <h2>{title}</h2>
          <ul>
            for place in 0..book.chapter_size {
              <li><Tile index={chapter * book.chapter_size + place}/></li>
            }
          </ul>
        </section>
      }
    </div>
    <section class="fresh">
      <div>
        <h2>"Fresh dots"</h2>
        <p>
          "A new kolam, made on the spot. Each has one answer, which you can reach without guessing."
        </p>
      </div>
      <div class="row">
        for level in Level.all {
          <button on.click={places.go_to_fresh(level)}>{level.title}</button>
        }
      </div>
    </section>
  </main>
}

view Tile(index: BookIndex) {
  live pattern = book.patterns[index]
  live is_finished = progress.is_finished(:in_book(index))

  <a class="tile" href={places.address(:in_book(index))}>
    <span class="ground"><Miniature answer={@pattern.kolam.answer} is_drawn={@is_finished}/></span>
    {@pattern.title}
    if @is_finished { <span class="sr-only">", finished"</span> }
  </a>
}
