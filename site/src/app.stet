import site
import ./home { Home }
import ./picks { Pick }
import ./places
import ./play { Play }

const config = site.Config { base: "./" }

view Page() {
  if places.asked_id is some(id) and Pick.from_id(id) is some(pick) {
    <Play key={pick.id()} pick={pick}/>
  } else {
    <Home is_lost={places.asked_id is not none}/>
  }
}
