import widgets/dialog
import widgets/shortcuts
import widgets/toasts
import widgets/tooltips
import ./console
import ./views/cabinet_panel { CabinetPanel }
import ./views/controls { Controls }
import ./views/day_charts { DayCharts }
import ./views/keys
import ./views/pack_card { PackCard }
import ./views/recalls { Recalls }
import ./views/scoreboard { Scoreboard }
import ./views/stage { Stage }
import ./views/top_bar { TopBar }

view Page() {
  var listener = shortcuts.Listener()

  <div
    class="console dark"
    on.keydown={if @listener.press(event, keys.commands) is some(shortcut) { keys.run(shortcut) }}
  >
    <TopBar/>
    <main>
      <div class="middle"><Scoreboard/><Stage/><DayCharts/></div>
      <div class="close-up"><CabinetPanel site={console.selected}/><PackCard/></div>
      <div class="controls"><Controls/><Recalls/></div>
    </main>
    <dialog.ConfirmDialog/>
    <toasts.ToastList/>
    <tooltips.Tooltips/>
  </div>
}
