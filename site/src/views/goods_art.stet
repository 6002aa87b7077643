// The pictures of the goods. Every drawing on the page uses ten units to a square.
import ../goods { Good }

pub const square = 10

const ink: Literal = "#2d2a3e"
const white: Literal = "#fffaf0"
const red: Literal = "#e5484d"
const orange: Literal = "#f5862e"
const yellow: Literal = "#ffd23f"
const green: Literal = "#2f9e6e"
const blue: Literal = "#3b74d1"
const steel: Literal = "#cfd8e0"
const crust: Literal = "#dc9a4a"
const brown: Literal = "#8a5a36"

table wrapper_color(good: Good) -> Literal {
  :battery or :toaster or :sunglasses => "#ffe08a"
  :die or :boombox or :plunger        => "#ffa8a0"
  :sardines or :trumpet or :lava_lamp => "#c3b1f5"
  :hot_sauce or :gnome or :doughnut   => "#b6e3a0"
  :baguette or :duck or :dartboard    => "#97d0f5"
  :banana or :clock or :television    => "#86dccb"
}

// A good in its wrapper, with its top left corner at the origin.
pub view Wrapped(good: Good) {
  <rect
    class="wrapper"
    data-good={good.name}
    x="0.3"
    y="0.3"
    rx="1.2"
    width={F64(good.width * square) - 0.6}
    height={F64(good.height * square) - 0.6}
    fill={wrapper_color(good)}
    stroke={ink}
    stroke-width="0.5"
  />
  <g stroke={ink} stroke-width="0.5" stroke-linejoin="round" stroke-linecap="round" fill="none">
    <Picture good={good}/>
  </g>
}

view Picture(good: Good) {
  match good {
    :battery => <Battery/>
    :die => <Die/>
    :sardines => <Sardines/>
    :sunglasses => <Sunglasses/>
    :hot_sauce => <HotSauce/>
    :banana => <Banana/>
    :lava_lamp => <LavaLamp/>
    :plunger => <Plunger/>
    :baguette => <Baguette/>
    :duck => <Duck/>
    :clock => <AlarmClock/>
    :doughnut => <Doughnut/>
    :toaster => <Toaster/>
    :gnome => <Gnome/>
    :boombox => <Boombox/>
    :dartboard => <Dartboard/>
    :trumpet => <Trumpet/>
    :television => <Television/>
  }
}

view Battery() {
  <path d="M4.3 2.4v-.8h1.4v.8M3.2 2.4h3.6v6H3.2z" fill={ink}/>
  <path d="M3.2 2.4h3.6v2.3H3.2z" fill={orange}/>
}

view Die() {
  <rect x="2" y="2" width="6" height="6" rx="1.2" fill={white}/>
  <path d="M3.6 3.6h0M5 5h0M6.4 6.4h0" stroke-width="1.2"/>
}

view Sardines() {
  <rect x="2" y="1.8" width="16" height="6.4" rx="2.6" fill={steel}/>
  <path d="M4 5q4.5-3.6 9.5 0l2.3-1.6v3.2L13.5 5Q8.5 8.6 4 5z" fill={blue}/>
  <path d="M6.3 4.8h0" stroke={white} stroke-width="0.9"/>
}

view Sunglasses() {
  <path d="M2 3h16" stroke-width="0.9"/>
  <path d="M3 3h6v1.8a3 3 0 0 1-6 0zM11 3h6v1.8a3 3 0 0 1-6 0z" fill={ink}/>
  <path d="M4.6 5.6l1.5-1.5M12.6 5.6l1.5-1.5" stroke={white}/>
}

view HotSauce() {
  <path d="M4 4h2v3l1.7 2.5V18H2.3V9.5L4 7z" fill={red}/>
  <path d="M3.7 2h2.6v2.3H3.7z" fill={green}/>
  <path d="M5 10.8l2 2.7-2 2.7-2-2.7z" fill={white}/>
}

view Banana() {
  <path d="M3 2.8q11 3.4 22-.3l2-.6.5 1.4-1.7.8Q14 13 3 3.8z" fill={yellow}/>
  <path d="M7 5q7.5 2.8 15 0" stroke={crust}/>
}

view LavaLamp() {
  <path d="M3.6 5.5h2.8L8.2 20H1.8z" fill="#d6409f"/>
  <path d="M4.1 2h1.8l.5 3.5H3.6zM1.8 20h6.4l-1.9 3.5 1.9 4.5H1.8l1.9-4.5z" fill={steel}/>
  <path d="M4.6 16.2v1.2" stroke={yellow} stroke-width="3"/>
  <path d="M5.5 12v.3M4.9 8.4h0" stroke={yellow} stroke-width="1.7"/>
}

view Plunger() {
  <rect x="4.1" y="2" width="1.8" height="30" rx="0.9" fill={crust}/>
  <path d="M3.6 29.5h2.8v2q2 1.5 2 6H1.6q0-4.5 2-6z" fill="#b3262e"/>
  <path d="M1.7 36h6.6"/>
}

view Baguette() {
  <rect x="2" y="2" width="46" height="6" rx="5" ry="3" fill={crust}/>
  <path
    d="M8 6l4-2.2M15.5 6l4-2.2M23 6l4-2.2M30.5 6l4-2.2M38 6l4-2.2"
    stroke="#ffe9bd"
    stroke-width="1.2"
  />
}

view Duck() {
  <path d="M4.5 5.8L1.6 7l3 1.6z" fill={orange}/>
  <path d="M5.7 9.5a3.8 3.8 0 1 1 4.6.3q4 1.4 7.5-1.5 1 9-7.8 9-9 0-4.3-7.8z" fill={yellow}/>
  <path d="M8.5 12.5q3.2 3.6 6-.3"/>
  <path d="M6.8 5.8h0" stroke-width="1.2"/>
}

view AlarmClock() {
  <path d="M6 16l-1.4 2M14 16l1.4 2M10 4.5v-2M9 2.4h2" stroke-width="0.9"/>
  <path d="M2.8 7a3 3 0 0 1 4.6-3.6zM17.2 7a3 3 0 0 0-4.6-3.6z" fill={yellow}/>
  <circle cx="10" cy="11" r="6.4" fill={red}/>
  <circle cx="10" cy="11" r="4.8" fill={white}/>
  <path d="M10 7.6V11l2.2 1.4" stroke-width="0.7"/>
}

view Doughnut() {
  <circle cx="10" cy="10" r="7.8" fill={crust}/>
  <circle cx="10" cy="9.7" r="6.4" fill="#ff8fc0" stroke="none"/>
  <circle cx="10" cy="10" r="2.3" fill={wrapper_color(:doughnut)}/>
  <path d="M6 7l1-.8M14 11.5l.6-1M9 14.4l1.2.1" stroke={white} stroke-width="0.8"/>
  <path d="M10 5l1.2.3M5.5 11l.5 1M13.5 7l.7.8" stroke={blue} stroke-width="0.8"/>
}

view Toaster() {
  <path d="M9 8V5q-2-3 2-3h8q4 0 2 3v3z" fill={crust}/>
  <path d="M4 16v-5q0-4 4-4h14q4 0 4 4v5z" fill={steel}/>
  <path d="M3.4 16h23.2v1.7H3.4zM26 10.5h2v1.2h-2z" fill={ink}/>
  <path d="M6.5 13.5V11q0-1.6 2-1.6" stroke={white} stroke-width="1"/>
  <circle cx="21.5" cy="13" r="1.4" fill={red}/>
}

view Gnome() {
  <path d="M4.5 27.2h3.7M11.8 27.2h3.7" stroke-width="2"/>
  <path d="M6 15q-4 5-2 11h12q2-6-2-11z" fill={blue}/>
  <path d="M5.2 12q-1 7 4.8 11.5 5.8-4.5 4.8-11.5z" fill={white}/>
  <path d="M6.5 12q0 4 3.5 4t3.5-4z" fill="#f8c9a4"/>
  <path d="M4.5 12.3L11 2l4.5 10.3z" fill={red}/>
  <circle cx="10" cy="15.4" r="1.2" fill="#f59a8b"/>
  <path d="M8.4 13.6h0M11.6 13.6h0" stroke-width="0.9"/>
}

view Boombox() {
  <path d="M10 5V2.5h20V5" stroke-width="1.1"/>
  <rect x="2.5" y="5" width="35" height="12.8" rx="1.6" fill="#565478"/>
  for x in [9, 31] {
    <circle cx={x} cy="11.5" r="4.6" fill={steel}/>
    <circle cx={x} cy="11.5" r="2" fill={ink}/>
  }
  <path d="M15.5 7h9v2.2h-9z" fill={yellow}/>
  <path d="M15.5 11h9v4.8h-9z" fill={white}/>
  <path d="M18 13.4h0M22 13.4h0" stroke-width="1.6"/>
}

view Dartboard() {
  <circle cx="15" cy="15" r="12.8" fill={ink}/>
  <g stroke-linecap="butt" stroke-dasharray="1">
    <circle cx="15" cy="15" r="5.5" pathLength="20" stroke={white} stroke-width="10"/>
    for radius in [6, 10] {
      <circle cx="15" cy="15" r={radius} stroke={green} stroke-width="1.4" stroke-dasharray="none"/>
      <circle cx="15" cy="15" r={radius} pathLength="20" stroke={red} stroke-width="1.4"/>
    }
  </g>
  <circle cx="15" cy="15" r="1.6" fill={red}/>
}

view Trumpet() {
  <rect x="12" y="10" width="21" height="6" rx="3" stroke-width="2.4"/>
  <rect x="12" y="10" width="21" height="6" rx="3" stroke={yellow} stroke-width="1.4"/>
  <path d="M2.5 7l3 1.2H33q10 0 14-5.7v13Q43 9.8 33 9.8H5.5l-3 1.2z" fill={yellow}/>
  for x in [18, 22, 26] {
    <path d="M{x} 6h1.8v11.5h-1.8zm.9 0V4m-1 0h2" fill={yellow}/>
  }
}

view Television() {
  <path d="M14 2.2L20 7l7-4.6M9 26l-1 2M31 26l1 2" stroke-width="0.8"/>
  <rect x="3" y="7" width="34" height="19" rx="2" fill={brown}/>
  for i, color in [white, yellow, green, red, blue] key i {
    <path d="M{6.0 + F64(i) * 4.4} 10h4.4v13h-4.4z" fill={color} stroke="none"/>
  }
  <rect x="5.8" y="9.8" width="22.4" height="13.4" rx="1.5" stroke-width="1"/>
  <circle cx="32.6" cy="12" r="1.8" fill={steel}/>
  <path d="M31 17.5h3.2M31 20h3.2M31 22.5h3.2"/>
}
