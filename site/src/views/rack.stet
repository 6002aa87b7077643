// The shelf of cartons that the packer chooses from.
import ../cartons { Carton, Shelf }
import ./parcel_art { CartonFrame, OpenCarton }

pub view Rack(shelf: Shelf, in_use: Carton?) {
  <ul class="rack" aria-label="The cartons">
    for carton in shelf.cartons {
      <li aria-current={in_use == carton}>
        <CartonFrame carton={carton} aria-hidden="true"><OpenCarton carton={carton}/></CartonFrame>
        <p><span>{carton.label}</span> " " <b>"{carton.width}×{carton.height}"</b></p>
      </li>
    }
  </ul>
}
