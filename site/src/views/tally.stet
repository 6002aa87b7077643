// The running figures above the warehouse.
import ../game
import ../parcel { total_air }
import ./air_left { AirLeft }

pub view Tally() {
  <dl class="tally">
    if game.week is some(week) {
      <div><dt>"Air left"</dt><dd><AirLeft air={week.air_left(game.shift)}/></dd></div>
    }
    <div class="air"><dt>"Air shipped"</dt><dd>{total_air(game.shift.sealed)}</dd></div>
    <div><dt>"Boxes"</dt><dd>{game.shift.sealed.size}</dd></div>
    <div><dt>"Items to come"</dt><dd>{game.shift.coming.size}</dd></div>
    <div class.hidden-on-narrow-phone={game.week is not none}>
      <dt>"Belt speed"</dt><dd>"{game.belt.speed().to_fixed(1)}×"</dd>
    </div>
  </dl>
}
