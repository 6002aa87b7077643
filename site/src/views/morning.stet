// What a week's morning says before the belt starts.
import icons { Icon }

import ../cartons { Carton }
import ../days { Swap, swap_on }
import ../week { Week }
import ./parcel_art { CartonFrame, OpenCarton }
import ./primer { Primer }

pub view Morning(week: Week) {
  // On a phone, the button that led here may be far down the page.
  task show_from_top { Window.scroll("html", 0, 0) }

  if swap_on(week.day) is some(swap) {
    <NewCarton week={week} swap={swap}/>
  } else {
    <FirstMorning week={week}/>
  }
}

view FirstMorning(week: Week) {
  <p class="briefing">
    <strong>"Five orders, Monday to Friday. Keep the job."</strong>
    "Each morning grants you some air, and today it's {week.granted_today()}. Every box takes its air off, and what's left carries over. "
    "End a day below zero, and you're sacked. From Tuesday, one carton is swapped each morning, and the pace is fixed."
  </p>
  <Primer/>
}

view NewCarton(week: Week, swap: Swap) {
  <div class="briefing">
    <strong>
      "It's {week.day.label}, and the {swap.comes.label} replaces the {swap.goes.label}."
    </strong>
    "Today grants you {week.granted_today()} more air."
    <div class="swap">
      <div class="goes"><Sample carton={swap.goes}>"Goes"</Sample></div>
      <Icon name={icons.arrow_right}/>
      <div class="comes"><Sample carton={swap.comes}>"Comes"</Sample></div>
    </div>
  </div>
}

view Sample(carton: Carton, children: view()) {
  <figure>
    <CartonFrame carton={carton} aria-hidden="true"><OpenCarton carton={carton}/></CartonFrame>
    <figcaption>children() ": " <b>"{carton.label} {carton.width}×{carton.height}"</b></figcaption>
  </figure>
}
