// How a week ends: on the wall as Employee of the Week, or out in the rain with a pink slip.
import ../shift { Shift }
import ../week { Week }
import ./goods_art { Wrapped }
import ./packer_art { Packer }
import ./parcel_art { SealedCarton }

pub view Ending(week: Week, today: Shift) {
  live is_sacked = week.standing(today) == :sacked

  <section class="ending" class.sacked={@is_sacked}>
    if @is_sacked { <OutInTheRain/> } else { <OnTheWall/> }
    <div>
      // As in the delivery note, the focus is put where a stray press of Space does nothing.
      <h2 tabindex="-1" autofocus on.keydown.space.prevent={}>{week.describe_ending(today)}</h2>
      <p>
        if @is_sacked {
          "You went {(-week.air_left(today)).with_noun("square", "squares")} over. Your things have been packed for you, in a Behemoth."
        } else {
          "You shipped {week.total_shipped(today)} air in five days, and you're Employee of the Week. See you on Monday!"
        }
      </p>
    </div>
  </section>
}

view OnTheWall() {
  <svg
    viewBox="-100 -140 200 170"
    role="img"
    aria-label="The packer in a gold frame, as Employee of the Week"
  >
    for i in 0..16 {
      <g transform="translate({(if i % 2 == 0 { 1 } else { -1 }) * (72 + i * 7 % 24)} {i * 10 - 132}) rotate({i * 47})">
        <rect
          class="confetti"
          width="8"
          height="4"
          fill="hsl({i * 67} 70% 52%)"
          style.animation-delay="{i * 60}ms"
        />
      </g>
    }
    <path class="string" d="M-35 -122L0 -137L35 -122"/>
    <rect class="frame" x="-62" y="-122" width="124" height="126" rx="3"/>
    <Packer mood={:delighted} holding={none}/>
    <path class="ribbon" d="M-17 -48l-5 20l6 -3l3 5l3 -20zM-9 -48l6 19l-6 -2l-3 5z"/>
    <circle class="rosette" cx="-13" cy="-50" r="8"/>
    <rect class="plaque" x="-76" y="-2" width="152" height="24" rx="3"/>
    <text y="10.5" font-size="11.5">"Employee of the Week"</text>
  </svg>
}

view OutInTheRain() {
  <svg
    viewBox="-100 -140 200 170"
    role="img"
    aria-label="The packer in the rain, behind a huge box with a pink slip on it"
  >
    <g transform="translate(0 22)">
      <g transform="translate(0 -16)"><Packer mood={:aghast} holding={:behemoth}/></g>
      <SealedCarton carton={:behemoth}/>
      <g transform="translate(68 -20)"><Wrapped good={:duck}/></g>
      <g transform="translate(0 -36) rotate(-8)">
        <rect class="pink-slip" x="-38" y="-14" width="76" height="28" rx="1"/>
        <text font-size="15">"SACKED"</text>
      </g>
    </g>
    <path
      class="rain"
      d="M-60 -118l-22 130M-42 -112l-6 36M-26 -114l-5 30M30 -114l-5 30M50 -114l-6 36M72 -120l-6 36M90 -120l-18 108"
    />
    <path
      class="cloud"
      d="M-62 -116a9 9 0 0 1 2 -17a22 9 0 0 1 38 -2a26 8 0 0 1 46 0a26 9 0 0 1 46 2a9 9 0 0 1 14 17z"
    />
    <path class="ground" d="M-98 23h196"/>
  </svg>
}
