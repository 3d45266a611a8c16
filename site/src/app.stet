import ./rules/season { chapters }
import ./scenes
import ./views/map { VillageMap }

view Page() {
  <main>
    <h1>"Where the Cows Lie Down"</h1>
    <VillageMap scene={scenes.still(chapters[0].week.start())}/>
  </main>
}
