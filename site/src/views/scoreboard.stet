// The day's main figures, each beside what ordinary cabinets managed with the same riders.
import ../city/city { City }
import ../console
import ./words

table Measure | label: Str                       | unit: Str | is_more_better: Bool {
  ready       | "Packs ready now"                | ""        | true
  served      | "Swaps today"                    | ""        | true
  turned_away | "Turned away today"              | ""        | false
  worn        | "Worn share of packs handed out" | "%"       | false
}

fn Measure.read_from(self, city: City) -> Int {
  match self {
    :ready => city.ready_count()
    :served => city.today.served()
    :turned_away => city.today.turned_away()
    :worn => city.today.worn_percent()
  }
}

pub view Scoreboard() {
  <dl class="panel scoreboard">
    for measure in Measure.all {
      ours = measure.read_from(console.planned)
      theirs = measure.read_from(console.ordinary)
      <div>
        <dt>{measure.label}</dt>
        <dd class="ours" class.ahead={ours != theirs and (ours > theirs) == measure.is_more_better}>
          "{ours}{measure.unit}"
        </dd>
        <dd class="theirs" data-tip={words.second_city}>
          <b>"{theirs}{measure.unit}"</b>" without the planner"
        </dd>
      </div>
    }
  </dl>
}
