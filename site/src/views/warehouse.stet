// The screen on which the game is played.
import ../game
import ./bench { Bench }
import ./conveyor { Conveyor }
import ./primer { Primer }
import ./rack { Rack }

pub view Warehouse() {
  <div class="warehouse">
    <Bench/>
    <Rack in_use={game.shift.open?.carton}/>
    <Conveyor/>
  </div>
  <Controls/>
  if game.phase == :ready { <Primer/> }
}

view Controls() {
  <div class="controls">
    if game.phase == :ready {
      <button class="primary big" on.click={game.start()}>"Start the belt"</button>
    } else {
      <button class="primary big" autofocus on.click={game.seal()}>"Seal the box"</button>
    }
  </div>
}
