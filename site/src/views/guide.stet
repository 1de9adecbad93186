// The dialog that explains the page.
import widgets/dialog
import widgets/shortcuts
import ../rules/planner { Duty }
import ./keys
import ./words

pub view Guide(on.close) {
  <dialog.Dialog class="guide" aria-label="How it works" on.close={on.close()}>
    <header>
      <h2>"How it works"</h2>
      <button class="small" on.click={on.close()}>"Close"</button>
    </header>
    <p>
      "Each cabinet has twelve slots, and only enough power to charge three or four packs at full speed."
      " Spread evenly, that leaves everything half charged in the evening rush. So each minute the"
      " planner counts the riders it expects, and concentrates the power on the packs that can be ready for"
      " them. The figures “without the planner” show what that’s worth. {words.second_city}"
    </p>
    <div class="halves">
      <section>
        <h3>"What a slot can be doing"</h3>
        <dl class="duties">
          for duty in Duty.all {
            <div class="duty-{duty.name}">
              <dt><i class="swatch"></i>{duty.label}</dt><dd>{duty.reason}</dd>
            </div>
          }
        </dl>
      </section>
      <section>
        <h3>"What always holds"</h3>
        <ul>
          <li>"Every pack is in exactly one slot, scooter or van."</li>
          <li>"A recalled or overheated pack is never charged or handed out."</li>
          <li>"A rider who needs two gets a matched pair, or keeps the old one."</li>
          <li>"No cabinet draws more than its limit, or charges during a booked cut."</li>
        </ul>
        <h3>"Keys"</h3>
        <shortcuts.Sheet commands={keys.commands}/>
        <p>"They do nothing while one of the lists in “All packs” is open."</p>
      </section>
    </div>
    <section class="last-resort">
      <h3>"Last resort"</h3>
      <ul>
        <li>
          <b>"Instead of giving up."</b>
          " A rider waits ten minutes for a pack that’s ready. While Last resort is on, one who would then"
          " be turned away takes the cabinet’s fullest pack, or its two fullest, if each has at least 50%."
          " This is the one exception to the minimum charge. It counts as a swap, in both cities."
        </li>
        <li>
          <b>"Never worse off."</b>
          " The rider takes it only if its lowest pack has more charge than their own lowest, or one of their"
          " own is recalled or overheated. Otherwise they keep their packs, and are turned away."
        </li>
        <li>
          <b>"What still holds."</b>
          " A recalled or overheated pack is passed over. A pair has to be within the gap, so if the two"
          " fullest aren’t, the rider takes the fullest two that are. Which packs count as ready, how"
          " they’re charged and how riders choose a cabinet don’t change."
        </li>
      </ul>
    </section>
    <section class="cuts">
      <h3>"Power cuts"</h3>
      <ul>
        <li>
          <b>"Booking."</b>
          " Under the map, book a cut for one cabinet or all eight. It starts the next time that the clock"
          " shows the time you choose, and lasts from 30 minutes to 8 hours, in both cities. A cabinet’s"
          " bookings may touch, but one that would overlap is refused."
        </li>
        <li>
          <b>"Preparing."</b>
          " For the three hours before a booked cut, no pack there rests or is on Slow charge. Every low"
          " pack below 40 °C is on Fast charge, as far as the power goes. Ordinary cabinets don’t prepare."
        </li>
        <li>
          <b>"During the cut."</b>
          " Its row counts the swaps at its cabinets, and the riders turned away or sent elsewhere, and"
          " stays until you dismiss it. Cancel ends the cut at once. The power buttons and key work only"
          " on cuts by hand. The cabinet’s panel says when the cut ends, allowing for bookings that touch,"
          " and gives the day if that’s 24 hours or more away."
        </li>
        <li>
          <b>"Sent elsewhere."</b>
          " A cabinet has no power if it’s cut or its limit is zero. Riders who set off to swap pass it"
          " over, unless it has a suitable pack or pair, and enough ready for them and everyone already"
          " coming or waiting. If no cabinet will do, they go to the nearest that isn’t bare. This is so in"
          " both cities, and doesn’t count as being turned away."
        </li>
      </ul>
    </section>
    <section class="bare">
      <h3>"When a cabinet is bare"</h3>
      <ul>
        <li>
          <b>"Too few packs."</b>
          " Recalls can leave a cabinet bare for a rider: it holds fewer packs than they need, not counting"
          " recalled ones."
        </li>
        <li>
          <b>"Riders pass it over."</b>
          " When they set off, or try another after giving up, they leave it out even if it has power,"
          " unless all their choices are bare. Setting off past the nearest counts as sent elsewhere. A rider"
          " who’s already on the way keeps going. This is so in both cities."
        </li>
      </ul>
    </section>
    <section class="stuck">
      <h3>"When a recall is stuck"</h3>
      <ul>
        <li>
          <b>"Too many for the vans."</b>
          " If more packs are recalled than the vans have racks, the panel of batches says so at once."
          " The recalls still stand, but they can’t all finish until you lift enough of them."
        </li>
        <li>
          <b>"No progress."</b>
          " A recalled batch that isn’t all back says when none of its packs has reached a van for an"
          " hour or more. The wait starts at the recall, and again each time that one reaches a van."
        </li>
        <li>
          <b>"Nothing to trade."</b>
          " That row also says if no cabinet has a pack ready, while some of the batch is on scooters."
          " A rider keeps a recalled pack until there’s a good one to trade it for."
        </li>
        <li>
          <b>"Nothing moves."</b>
          " A recalled batch’s row keeps room for its warnings, so no Recall or Lift button moves as they"
          " come and go."
        </li>
      </ul>
    </section>
  </dialog.Dialog>
}
