import site
import ./home { Home }
import ./picks { Pick }
import ./places
import ./play { Play }

const config = site.Config { base: "./" }

view Page() {
  <main>
    if places.asked_id is some(id) {
      if Pick.from_id(id) is some(pick) {
        <Play key={pick.id()} pick={pick}/>
      } else {
        <p class="alert" role="alert">
          "There’s no kolam at that address, but here are some others."
        </p>
        <Home/>
      }
    } else {
      <Home/>
    }
  </main>
}
