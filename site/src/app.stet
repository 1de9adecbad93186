import widgets/tooltips
import ./console
import ./views/cabinet_panel { CabinetPanel }
import ./views/controls { Controls }
import ./views/day_charts { DayCharts }
import ./views/pack_card { PackCard }
import ./views/recalls { Recalls }
import ./views/scoreboard { Scoreboard }
import ./views/stage { Stage }
import ./views/top_bar { TopBar }

view Page() {
  <div class="console dark">
    <TopBar/>
    <main>
      <div class="middle">
        <Scoreboard/>
        <Stage/>
        <DayCharts/>
      </div>
      <div class="close-up"><CabinetPanel site={console.selected}/><PackCard/></div>
      <div class="controls"><Controls/><Recalls/></div>
    </main>
    <tooltips.Tooltips/>
  </div>
}
