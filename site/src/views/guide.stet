// The dialog that explains the page.
import widgets/dialog
import widgets/shortcuts
import ../rules/planner { Duty }
import ./keys
import ./words

pub view Guide(on.close) {
  <dialog.Dialog class="guide" aria-label="How it works" on.close={on.close()}>
    <header>
      <h2>"How it works"</h2>
      <button class="small" on.click={on.close()}>"Close"</button>
    </header>
    <p>
      "Each cabinet has twelve slots, and only enough power to charge three or four packs at full speed."
      " Spread evenly, that leaves everything half charged in the evening rush. So each minute the"
      " planner counts the riders it expects, and concentrates the power on the packs that can be ready for"
      " them. The figures “without the planner” show what that’s worth. {words.second_city}"
    </p>
    <div class="halves">
      <section>
        <h3>"What a slot can be doing"</h3>
        <dl class="duties">
          for duty in Duty.all {
            <div class="duty-{duty.name}">
              <dt><i class="swatch"></i>{duty.label}</dt><dd>{duty.reason}</dd>
            </div>
          }
        </dl>
      </section>
      <section>
        <h3>"What always holds"</h3>
        <ul>
          <li>"Every pack is in exactly one slot, scooter or van."</li>
          <li>"A recalled or overheated pack is never charged or handed out."</li>
          <li>"A rider who needs two gets a matched pair, or keeps the old one."</li>
          <li>"No cabinet draws more than its limit."</li>
        </ul>
        <h3>"Keys"</h3>
        <shortcuts.Sheet commands={keys.commands}/>
      </section>
    </div>
    <section class="stuck">
      <h3>"When a recall is stuck"</h3>
      <ul>
        <li>
          <b>"Too many for the vans."</b>
          " If more packs are recalled than the vans have racks, the panel of batches says so at once."
          " The recalls still stand, but they can’t all finish until you lift enough of them."
        </li>
        <li>
          <b>"No progress."</b>
          " A recalled batch that isn’t all back says when none of its packs has reached a van for an"
          " hour or more. The wait starts at the recall, and again each time that one reaches a van."
        </li>
        <li>
          <b>"Nothing to trade."</b>
          " That row also says if no cabinet has a pack ready, while some of the batch is on scooters."
          " A rider keeps a recalled pack until there’s a good one to trade it for."
        </li>
      </ul>
    </section>
  </dialog.Dialog>
}
