// What's offered once a kolam is finished.
import browser
import icons { Icon }
import ./book
import ./figure { Figure }
import ./maker { Level }
import ./picks { Pick }
import ./places
import ./poster
import ./progress
import ./words

pub view Finished(pick: Pick, answer: Figure, on.trace) {
  <section class="finished">
    <h2 tabindex="-1" autofocus>"One unbroken line"</h2>
    <p>{words.praise(answer)}</p>
    match pick {
      :in_book(index) => if picks.next_in_book(index + 1, progress.is_finished) is some(next) {
        <a class="button primary" href={places.address(:in_book(next))}>
          "Next: {book.patterns[next].title}"
          <Icon name={icons.arrow_right}/>
        </a>
      } else {
        <p>"That completes the book."</p>
        <FreshButton level={:large}/>
      }
      :daily(date) => <FreshButton level={picks.daily_level(date)}/>
      :fresh(level, _) => <FreshButton level={level}/>
    }
    <div class="row">
      <button class="trace" on.click={on.trace()}>
        <Icon name={icons.rotate_cw}/>"Trace again"
      </button>
      <button
        on.click={Files.download(
          File([poster.svg(answer)], "kolam-{pick.id()}.svg", type: "image/svg+xml")
        )}
      >
        <Icon name={icons.download}/>
        "Save picture"
      </button>
    </div>
  </section>
}

view FreshButton(level: Level) {
  <button class="primary" on.click={places.go_to_fresh(level)}>
    "A fresh {level.name} kolam"
    <Icon name={icons.arrow_right}/>
  </button>
}
