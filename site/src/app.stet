import ./cast
import ./drawing/portrait { Portrait }

view Page() {
  <main class="columns">
    for person in cast.assembly(1) { <Portrait face={person.face} label={person.name}/> }
  </main>
}
