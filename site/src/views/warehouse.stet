// The screen on which the game is played.
import ../game
import ./bench { Bench }
import ./controls { Controls }
import ./conveyor { Conveyor }
import ./morning { Morning }
import ./offers { JobOffer, SecondChance }
import ./primer { Primer }
import ./rack { Rack }
import ./tea_break { TeaBreak, StartOverQuestion }
import ./unboxing { Unboxing }

pub view Warehouse() {
  <div class="warehouse">
    <Bench/>
    <Rack shelf={game.shift.shelf} in_use={game.shift.open?.carton}/>
    <Conveyor/>
  </div>
  <Controls/>
  if game.phase == :ready {
    if game.week is some(week) {
      <Morning week={week}/>
      <SecondChance/>
    } else {
      <SecondChance/>
      <JobOffer/>
      <Primer/>
    }
  } else {
    <div class="wide-only"><Unboxing parcels={game.shift.sealed} is_small={true}/></div>
  }
  if game.phase == :paused { <TeaBreak/> }
  if game.phase == :asking_to_start_over { <StartOverQuestion/> }
}
