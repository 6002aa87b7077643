// The pile outside the customer's door. The ground is at y = 0, and the door is on the left.
import ../parcel { Parcel }
import ../pile { Stacked, extent, stack }
import ./goods_art { square }
import ./parcel_art { SealedCarton }

pub view Doorstep(parcels: [Parcel]) {
  live boxes = stack(parcels)
  live summit = @boxes.max_by(box => box.top())
  live left = extent(@boxes).0 * square
  live right = extent(@boxes).1 * square

  // The picture keeps its shape, and steps back until the door and the whole pile are in view.
  live top = (@summit?.top() else 0) * square
  live width = max(400, max(@right - @left + 130, (@top + 80) * 4 / 3))
  live height = @width * 3 / 4

  <svg
    class="doorstep"
    viewBox="{(@left + @right - @width) / 2 - 45} {30 - @height} {@width} {@height}"
    preserveAspectRatio="xMidYMax"
    role="img"
    aria-label="A doorstep with a pile of {parcels.size.with_noun("box", "boxes")}"
  >
    <Wall/>
    <g transform="translate({@left - 35} 0)"><Door/></g>
    <g transform="translate({@left + 175} -150)"><SashWindow/></g>
    for i, box in @boxes key i {
      <g class="dropped" style.animation-delay="{i * 70}ms"><Delivered box={box}/></g>
    }
    if @summit is some(box) {
      <g class="dropped" style.animation-delay="{@boxes.size * 70 + 300}ms">
        <g transform={standing_on(box, box.top())}><Cat/></g>
      </g>
    }
  </svg>
}

fn standing_on(box: Stacked, height: Int) -> Text {
  "translate({(box.x + box.right()) * square / 2} {-height * square})"
}

// A sticker on each box says how much air is inside.
view Delivered(box: Stacked) {
  live carton = box.parcel.carton
  live air = box.parcel.air()
  live radius = if @carton == :behemoth { 16 } else { 6 }

  <g class="delivered" transform={standing_on(box, box.y)}>
    <SealedCarton carton={@carton}/>
    <g
      class="sticker"
      class.perfect={@air == 0}
      transform="translate({@radius * 7 / 5 - @carton.width * square / 2} {@radius * 7 / 5 - @carton.height * square}) rotate(-10)"
    >
      <circle r={@radius}/>
      <text font-size={@radius + 1}>{@air}</text>
    </g>
  </g>
}

view Wall() {
  <pattern id="bricks" width="28" height="20" patternUnits="userSpaceOnUse">
    <path d="M0 0h28v20H0z" fill="#dbe6e8"/>
    <path d="M0 5h28M0 15h28M7 5v10M21 0v5M21 15v5" stroke="#c3d3d7"/>
  </pattern>
  <path d="M-1000 -1500h2000V0h-2000z" fill="url(#bricks)"/>
  <path d="M-1000 0h2000v40h-2000z" fill="#8f8a86"/>
  <path class="step" d="M-1000 0h2000v12h-2000z" fill="#b9b3aa"/>
}

view Door() {
  <path d="M-54 0v-190a54 50 0 0 1 108 0V0z" fill="#fffaf0"/>
  <path d="M-45 -190a45 42 0 0 1 90 0z" fill="#ffe08a"/>
  <path d="M0 -190v-44M0 -190l32-32M0 -190l-32-32" stroke="#fffaf0" stroke-width="3"/>
  <path d="M-45 0v-184h90V0z" fill="#27627a"/>
  <path d="M-34 -170h28v62h-28zM6 -170h28v62H6zM-34 -72h28v58h-28zM6 -72h28v58H6z" fill="#1f5166"/>
  <rect x="-11" y="-94" width="22" height="7" rx="1.5" fill="#f0c04a"/>
  <circle cx="-35" cy="-90" r="4.5" fill="#f0c04a"/>
  <rect x="-48" y="0" width="96" height="12" rx="2" fill="#7a5233"/>
  <text y="6.3" font-size="7" letter-spacing="2" fill="#f3dcb8">"WELCOME"</text>
}

view SashWindow() {
  <path d="M-48 0v-90h96V0z" fill="#ffe08a"/>
  <path d="M-48 -90h36q-6 50-36 66zM48 -90h-36q6 50 36 66z" fill="#ef9a8d"/>
  <path d="M-48 0v-90h96V0zM0 0v-90M-48 -45h96" fill="none" stroke="#fffaf0" stroke-width="5"/>
  <g stroke-linecap="round" stroke-dasharray="0 14">
    <path d="M-42 -3h86" stroke="#3d8361" stroke-width="17"/>
    <path d="M-36 -9h76" stroke="#e5484d" stroke-width="7"/>
  </g>
  <path d="M-55 -2h110l-4 16H-51z" fill="#27627a"/>
}

view Cat() {
  <path
    d="M8 -2q14 1 11-14"
    fill="none"
    stroke="#2d2a3e"
    stroke-width="3.5"
    stroke-linecap="round"
  />
  <path d="M-9 0q-4-12 3-20q-5-4-3-10v-8l6 4h6l6-4v8q2 6-3 10q7 8 3 20z" fill="#2d2a3e"/>
  <path d="M-3.6 -28h0M3.6 -28h0" stroke="#ffd23f" stroke-width="3.2" stroke-linecap="round"/>
}
