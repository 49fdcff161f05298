import ./controls { Controls }
import ./stage { Stage }

view Page() {
  <main class="parlor dark">
    <h1><small>"The Rolling"</small>" Burning Glass"</h1>
    <Stage/>
    <Controls/>
  </main>
}
