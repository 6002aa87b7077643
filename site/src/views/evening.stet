// How the week stands at a day's delivery, and where to go from there.
import ../address
import ../game
import ../presses { WaitASecondButton }
import ../sharing
import ../shift { Shift }
import ../week { Entry, Week }
import ./air_left { AirLeft }

pub view Evening(week: Week, today: Shift) {
  <header>
    <h3>"Time card"</h3>
    <dl><dt>"Air left"</dt><dd><AirLeft air={week.air_left(today)}/></dd></dl>
  </header>
  <TimeCard entries={week.time_card(today)}/>
  <div class="row">
    if week.standing(today) == :going_on {
      <WaitASecondButton class="primary" on.press={game.next_day()}>"Next day"</WaitASecondButton>
    } else {
      <WaitASecondButton class="primary" on.press={address.go_to_new(:week)}>
        "New week"
      </WaitASecondButton>
      <WaitASecondButton on.press={game.start_over()}>"Try the week again"</WaitASecondButton>
      <button on.click={sharing.copy_result()}>"Copy result"</button>
    }
  </div>
}

// This isn't extra/data_table, which brings in a way to put unchecked text into the markup.
view TimeCard(entries: [Entry]) {
  <table class="time-card" aria-label="Time card">
    <thead>
      <tr>
        for heading in ["Day", "Granted", "Shipped", "Left"] { <th scope="col">{heading}</th> }
      </tr>
    </thead>
    <tbody>
      for entry in entries key entry.day.name {
        <tr>
          <td>{entry.day.label}</td>
          <td>{entry.granted}</td>
          <td>{entry.shipped}</td>
          <td><AirLeft air={entry.left}/></td>
        </tr>
      }
    </tbody>
  </table>
}
