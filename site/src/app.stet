import ./gullies
import ./views/stage { Stage }

view Page() {
  <main>
    <h1>"Right the Ankylosaur"</h1>
    <Stage gully={gullies.all[0]}/>
  </main>
}
