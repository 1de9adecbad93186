import widgets/tooltips
import ./views/map { CityMap }
import ./views/top_bar { TopBar }

view Page() {
  <div class="console dark">
    <TopBar/>
    <main>
      <section class="panel stage" aria-label="The city"><CityMap/></section>
    </main>
    <tooltips.Tooltips/>
  </div>
}
