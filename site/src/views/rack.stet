// The shelf of cartons that the packer chooses from.
import ../cartons { Carton }
import ./parcel_art { CartonFrame, OpenCarton }

pub view Rack(in_use: Carton?) {
  <ul class="rack" aria-label="The cartons">
    for carton in Carton.all {
      <li aria-current={in_use == carton}>
        <CartonFrame carton={carton} aria-hidden="true"><OpenCarton carton={carton}/></CartonFrame>
        <p><span>{carton.label}</span> " " <b>"{carton.width}×{carton.height}"</b></p>
      </li>
    }
  </ul>
}
