// The whole game in three pictures. The real packer makes them, so they can't be out of date.
import ../goods { Good, numbered }
import ../parcel { max_items, pack }
import ./parcel_art { ParcelPicture }

pub view Primer() {
  <p class="aim">
    <strong>"Ship as little air as you can."</strong>
    "Each item that reaches the red beam joins the open box. The packer turns and shuffles them "
    "into the smallest carton that he can, and won't put more than {max_items} in one."
  </p>
  <div class="primer">
    <Example goods={[:dartboard]} title="Empty squares are air.">"Seal now, and you ship"</Example>
    <Example goods={[:dartboard, :banana]} title="One more might fill the gaps…">
      "Wait for a banana, and it's"
    </Example>
    <Example goods={[:dartboard, :television]} title="…or call for the Behemoth.">
      "Let a television in, and it's"
    </Example>
  </div>
}

view Example(goods: [Good], title: Str, children: view()) {
  live parcel = pack(numbered(goods), :usual) else panic("the examples all fit")

  <figure>
    <div class="picture" class.huge={@parcel.carton == :behemoth}>
      <ParcelPicture parcel={@parcel}/>
    </div>
    <figcaption>
      <strong>{title}</strong>
      children()
      " "
      <b>"{@parcel.air()} air."</b>
    </figcaption>
  </figure>
}
