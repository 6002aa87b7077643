// Every parcel opened up, in the order in which it was sealed.
import ../parcel { Parcel }
import ./parcel_art { ParcelPicture }

pub view Unboxing(parcels: [Parcel], is_small: Bool = false) {
  <ol class="unboxing" class.thumbnails={is_small}>
    for i, parcel in parcels key i {
      <li>
        <ParcelPicture parcel={parcel}/>
        <b class.perfect={parcel.air() == 0}>
          if parcel.air() == 0 { "Perfect" } else { "{parcel.air()} air" }
        </b>
      </li>
    }
  </ol>
}
