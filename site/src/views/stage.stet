// The middle of the console, which shows the map, the packs or their wear.
import widgets/tabs
import ./map { CityMap }
import ./pack_table { PackTable }
import ./wear_chart { WearChart }

table Showing | label: Str {
  city        | "Map"
  packs       | "All packs"
  wear        | "Wear"
}

pub view Stage() {
  var showing = Showing.city

  <section class="panel stage" aria-label="The city">
    <tabs.Tabs
      id="stage"
      aria-label="Views of the city"
      items={Showing.all}
      selected={@showing}
      on.select={@showing = value}
    >
      view label(tab) { {tab.label} }
    </tabs.Tabs>
    <tabs.Panel id="stage">
      match @showing {
        :city => <CityMap/>
        :packs => <PackTable/>
        :wear => <WearChart/>
      }
    </tabs.Panel>
  </section>
}
