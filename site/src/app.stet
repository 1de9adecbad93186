import widgets/dialog
import widgets/shortcuts
import widgets/toasts
import widgets/tooltips
import ./city/city { City }
import ./city/command { Command }
import ./console
import ./rules/fleet { Fleet }
import ./views/bookings { Bookings }
import ./views/cabinet_panel { CabinetPanel }
import ./views/controls { Controls }
import ./views/day_charts { DayCharts }
import ./views/keys
import ./views/pack_card { PackCard }
import ./views/recalls { Recalls }
import ./views/scoreboard { Scoreboard }
import ./views/stage { Stage }
import ./views/top_bar { TopBar }

// A minute and a command are the page's only ways to change a pack, so their claims cover it all.
claim never uses Fleet.add
claim never uses Fleet.swap except [City.step]
claim never uses Fleet.charge except [City.step]
claim never uses Fleet.drive except [City.step]
claim never uses Fleet.settle_heat except [City.step]
claim never uses Fleet.restow except [City.step]
claim never uses Fleet.set_recalled except [Command.apply]
claim never uses Fleet.overheat except [Command.apply]

view Page() {
  var listener = shortcuts.Listener()

  <div
    class="console dark"
    on.keydown={
      if keys.is_list_open() { return }
      if @listener.press(event, keys.commands) is some(shortcut) { keys.run(shortcut) }
    }
  >
    <TopBar/>
    <main>
      <div class="middle"><Scoreboard/><Stage/><Bookings/><DayCharts/></div>
      <div class="close-up"><CabinetPanel site={console.selected}/><PackCard/></div>
      <div class="controls"><Controls/><Recalls/></div>
    </main>
    <dialog.ConfirmDialog/>
    <toasts.ToastList/>
    <tooltips.Tooltips/>
  </div>
}
