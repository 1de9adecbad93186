import widgets/tooltips
import ./console
import ./views/cabinet_panel { CabinetPanel }
import ./views/controls { Controls }
import ./views/map { CityMap }
import ./views/recalls { Recalls }
import ./views/top_bar { TopBar }

view Page() {
  <div class="console dark">
    <TopBar/>
    <main>
      <section class="panel stage" aria-label="The city"><CityMap/></section>
      <CabinetPanel site={console.selected}/>
      <div class="controls"><Controls/><Recalls/></div>
    </main>
    <tooltips.Tooltips/>
  </div>
}
