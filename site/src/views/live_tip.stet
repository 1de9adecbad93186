// A tooltip for words that change. A `data-tip` is read only when its tooltip appears, so it's
// just for words that don't.
import widgets/floating { Placement }
import widgets/tooltips { HoverCard }

pub view LiveTip(text: Str, children: view()) {
  <HoverCard
    class="has-tip"
    popup_class="live-tip"
    placement={Placement { align: :center }}
    delay={300ms}
  >
    view label() { children() }
    {text}
  </HoverCard>
}
