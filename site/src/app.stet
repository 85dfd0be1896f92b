import site
import ./home { Home }
import ./picks { Pick }
import ./places
import ./play { Play }
import ./progress

const config = site.Config { base: "./" }

view Page() {
  if places.asked_id is some(id) and Pick.from_id(id) is some(pick) {
    // No move can be made until the marks that it would go with are there.
    if progress.is_restored { <Play key={pick.id()} pick={pick}/> }
  } else {
    <Home is_lost={places.asked_id is not none}/>
  }
}
