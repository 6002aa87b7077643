// The belt, which runs from right to left. Its surface is at y = 0.
import ../game
import ../goods { Item }
import ./goods_art { Wrapped, square }

const length = 260
const scanner_x = 5.0
const spacing = 56
const items_in_view = 5
const roller_radius = 3.2

pub view Conveyor() {
  live in_view = game.shift.coming[..min(items_in_view, game.shift.coming.size)]
  live traveled = game.belt.distance() * F64(spacing)

  <svg class="conveyor" viewBox="0 -55 {length} 80" role="img" aria-label={describe(@in_view)}>
    <path class="legs" d="M24 8v17M130 8v17M236 8v17"/>
    <rect class="band" x="0.5" y="0.5" width={length + 20} height="11" rx="5.5"/>
    <path class="tread" d="M6 0.6H{length}" stroke-dashoffset={@traveled}/>
    <path class="tread" d="M6 11.4H{length}" stroke-dashoffset={-@traveled}/>
    <circle
      class="roller"
      cx="6"
      cy="6"
      r={roller_radius}
      pathLength="30"
      stroke-dashoffset={@traveled}
    />
    <g class="load" transform="translate({scanner_x - @traveled} 0)">
      for item in @in_view { <Rider item={item}/> }
    </g>
    <path class="beam" d="M{scanner_x} -47V0"/>
    <path class="scanner" d="M0.5 -54h9v5l-2.5 3h-4l-2.5 -3z"/>
  </svg>
}

view Rider(item: Item) {
  live good = item.good

  <g class="rider" transform="translate({(item.number + 1) * spacing} 0)">
    <g transform="translate(0 {-@good.height * square})"><Wrapped good={@good}/></g>
    <text x={@good.width * square / 2} y="6.3">"{@good.width}×{@good.height}"</text>
  </g>
}

fn describe(items: [Item]) -> Text {
  if items.is_empty() { return "The belt is empty" }
  goods = items.map(item => "{item.good.label}, {item.good.width} by {item.good.height}")
  "Coming up: {goods.join("; ")}"
}
