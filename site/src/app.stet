// A page of an engineer's notebook: a drawing, and a margin to write in.
import ./drawing/figure { Figure }

view Page() {
  <main class="light notebook">
    <Figure/>
    <div class="margin"><h1>"The Great Cork Engine"</h1></div>
  </main>
}
