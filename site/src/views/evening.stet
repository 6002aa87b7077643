// How the week stands at a day's delivery, and where to go from there.
import extra/data_table

import ../game
import ../sharing
import ../shift { Shift }
import ../week { Entry, Week }
import ./air_left { AirLeft }
import ./leave_button { LeaveButton }

pub view Evening(week: Week, today: Shift) {
  <header>
    <h3>"Time card"</h3>
    <dl><dt>"Air left"</dt><dd><AirLeft air={week.air_left(today)}/></dd></dl>
  </header>
  <TimeCard entries={week.time_card(today)}/>
  <div class="row">
    if week.standing(today) == :going_on {
      <LeaveButton class="primary" on.press={game.next_day()}>"Next day"</LeaveButton>
    } else {
      <LeaveButton class="primary" on.press={game.go_to_new_week()}>"New week"</LeaveButton>
      <LeaveButton on.press={game.reset()}>"Try the week again"</LeaveButton>
      <button on.click={sharing.copy_result()}>"Copy result"</button>
    }
  </div>
}

view TimeCard(entries: List<Entry>) {
  live columns = [
    data_table.column("day", "Day", sortable: false),
    data_table.column("granted", "Granted", sortable: false),
    data_table.column("shipped", "Shipped", sortable: false),
    data_table.column("left", "Left", sortable: false),
  ]
  live table = data_table.table(entries, entry => entry.day.name, @columns)

  <data_table.Table table={@table} label="Time card" cards={false} class="time-card">
    view cell(entry, field) {
      match field {
        "day" => "{entry.day.label}"
        "left" => <AirLeft air={entry.left}/>
        else => "{@table.cell_text(entry, field)}"
      }
    }
  </data_table.Table>
}
