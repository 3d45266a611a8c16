import ./art/layout
import ./art/scenery { Scenery }

view Page() {
  <main>
    <h1>"Where the Cows Lie Down"</h1>
    <svg viewBox="0 0 {layout.width} {layout.height}" role="group" aria-label="The village">
      <Scenery/>
    </svg>
  </main>
}
