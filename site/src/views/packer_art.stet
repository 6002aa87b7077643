// The packer, who stands behind the bench. The Behemoth comes up to his nose.
import ../cartons { Carton }
import ../mood { Mood }
import ./goods_art { square }

pub view Packer(mood: Mood, holding: Carton?) {
  <g class="packer" data-mood={mood.name}>
    <Arm holding={holding}/>
    <g transform="scale(-1 1)"><Arm holding={holding}/></g>
    <path class="shirt" d="M-28 0q-4-34 2-58q3-13 26-13t26 13q6 24 2 58z"/>
    <path class="apron" d="M-23 0v-30q7-2 7-20v-19l4-1v19h24v-19l4 1v19q0 18 7 20v30z"/>
    <path class="pencil" d="M2 -42l1-6h2l-1 6z"/>
    <path class="apron" d="M-8 -43h16v7q0 4-4 4h-8q-4 0-4-4z"/>
    <g transform="translate(0 -86)"><Head mood={mood}/></g>
  </g>
}

view Arm(holding: Carton?) {
  live hand = if holding is some(carton) {
    (carton.width * square / 2 + 5, -carton.height * square / 2)
  } else {
    (39, -5)
  }

  live sleeve = "M22 -60Q{max(@hand.0 + 8, 50)} -38 {@hand.0 + 2} {@hand.1 - 3}"

  <path class="sleeve-edge" d={@sleeve}/>
  <path class="sleeve" d={@sleeve}/>
  <circle class="skin" cx={@hand.0} cy={@hand.1} r="5.5"/>
}

table mouth(mood: Mood) -> Str {
  :calm      => "M-4 11q4 2.5 8 0z"
  :delighted => "M-6 8q0 7 6 7t6-7z"
  :uneasy    => "M-3.5 13q3.5-2.5 7 0z"
  :aghast    => "M-3 12a3 3 0 1 0 6 0a3 3 0 1 0-6 0z"
}

table eyebrows(mood: Mood) -> Str {
  :calm or :delighted => "M-10 -7.5q3.5-2 7 0M3 -7.5q3.5-2 7 0"
  :uneasy or :aghast  => "M-10 -7l6.5-2.5M10 -7l-6.5-2.5"
}

view Head(mood: Mood) {
  <ellipse class="skin" rx="20" ry="4.5"/>
  <circle class="skin" r="17"/>
  <path class="cheeks" d="M-11.5 4h0M11.5 4h0"/>
  <path class="cap" d="M-16 -11q0-13 16-13t16 13z"/>
  <path class="cap" d="M-17 -11h42q1-3-9-3.5h-32z"/>
  <path class="hair" d={eyebrows(mood)}/>
  for i, x in [-6.5, 6.5] key i {
    if mood == :delighted {
      <path class="wink" d="M{x - 2.6} -1.5q2.6-3.5 5.2 0"/>
    } else {
      <circle class="eye" cx={x} cy="-2.5" r={if mood == :aghast { 4.0 } else { 3.0 }}/>
      <circle class="dark" cx={x + 1.0} cy="-2" r="1"/>
    }
  }
  <path class="dark" d={mouth(mood)}/>
  <path class="mustache" d="M0 4q-7-1-11 5.5q7 1.5 11-1.5q4 3 11 1.5q-4-6.5-11-5.5z"/>
  <ellipse class="nose" cy="2.5" rx="3.4" ry="2.8"/>
}
