import ../caricature
import ../desk
import ../drawing/portrait { Portrait }

pub view Opening() {
  <header id="opening">
    <p class="kicker">"A lesson for the stand-in, one hour before deadline"</p>
    <h1>"What Makes a " <em>"Caricature"</em></h1>
    <div class="parade">
      <figure class="aside">
        <Portrait face={desk.drawn(caricature.opposite)}/>
        <figcaption>"The opposite"</figcaption>
      </figure>
      <figure class="aside">
        <Portrait face={desk.average}/>
        <figcaption class="blue">"The average"</figcaption>
      </figure>
      <figure>
        <Portrait face={desk.subject.face}/>
        <figcaption><b>{desk.subject.name}</b></figcaption>
      </figure>
      <figure class="star">
        <Portrait face={desk.drawn(caricature.bold)}/>
        <figcaption class="red">"Even more {desk.subject.name}"</figcaption>
      </figure>
    </div>
    <p class="standfirst">
      "I'm away, the page is due at six, and you've never drawn this person. Don't reach for a big "
      "nose. Find where the face differs from everyone else's, and "
      <em>"keep going in that direction."</em>
    </p>
    <div class="actions">
      <a class="button primary" href="#crowd">"Start the lesson"</a>
      <button on.click={desk.next_subject()}>"Show me another face"</button>
    </div>
  </header>
}
