import ./views/masthead { Masthead }
import ./views/stage { Stage }

view Page() {
  <div class="light page">
    <Masthead/>
    <main><Stage/></main>
  </div>
}
