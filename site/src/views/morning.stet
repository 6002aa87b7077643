// What a week's morning says before the belt starts.
import ../week { Week }
import ./primer { Primer }

pub view Morning(week: Week) {
  <p class="briefing">
    <strong>"Five orders, Monday to Friday. Keep the job."</strong>
    "Each morning grants you some air, and today it's {week.granted_today()}. Every box takes its air off, and what's left carries over. "
    "End a day below zero, and you're sacked. From Tuesday, one carton is swapped each morning, and the pace is fixed."
  </p>
  <Primer/>
}
