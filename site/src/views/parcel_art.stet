// Cartons and parcels. Each is drawn with the middle of its floor at the origin.
import ../cartons { Carton }
import ../layout { Piece }
import ../parcel { Parcel }
import ./goods_art { Wrapped, square }

// An empty carton, seen from the side, with a bubble of air in each square.
pub view OpenCarton(carton: Carton) {
  live width = carton.width * square
  live height = carton.height * square

  <g transform="translate({-@width / 2} {-@height})">
    <path class="flaps" d="M-1 -1l-4.5 -4M{@width + 1} -1l4.5 -4"/>
    <rect
      class="walls"
      x="-1.6"
      y="-1.6"
      width={F64(@width) + 3.2}
      height={F64(@height) + 3.2}
      rx="1"
    />
    <rect class="inside" width={@width} height={@height}/>
    <path class="grid" d={in_each_square(carton, "h10v10h-10z")}/>
    <path
      class="bubbles"
      d={in_each_square(carton, "m2.6 5a2.4 2.4 0 1 0 4.8 0a2.4 2.4 0 1 0 -4.8 0")}
    />
  </g>
}

// One path that repeats a shape, which is far cheaper than an element for each square.
fn in_each_square(carton: Carton, shape: Str) -> Text {
  var path = ""
  for row in 0..carton.height {
    for column in 0..carton.width { path.add("M{column * square} {row * square}{shape}") }
  }

  path
}

pub view OpenParcel(parcel: Parcel) {
  <g class="carton" key={parcel.carton.name}><OpenCarton carton={parcel.carton}/></g>

  // In order of arrival, a piece keeps its place in the page, and so can slide to its new spot.
  for piece in parcel.pieces.sorted_by(piece => piece.item.number) key piece.item.number {
    <Placed piece={piece} carton={parcel.carton}/>
  }
}

view Placed(piece: Piece, carton: Carton) {
  live good = piece.item.good
  live middle_x = (piece.x + piece.right() - carton.width) * square / 2
  live middle_y = -(piece.y + piece.top()) * square / 2
  live degrees = if piece.is_turned { 90 } else { 0 }

  <g class="piece" style.transform="translate({@middle_x}px, {@middle_y}px) rotate({@degrees}deg)">
    <g transform="translate({-@good.width * square / 2} {-@good.height * square / 2})">
      <Wrapped good={@good}/>
    </g>
  </g>
}

pub fn describe(parcel: Parcel) -> Text {
  goods = parcel.items.map(item => item.good.label).join(", ")
  "{parcel.carton.label} with {goods} and {parcel.air().with_noun("square", "squares")} of air"
}

pub view SealedCarton(carton: Carton) {
  live width = carton.width * square
  live height = carton.height * square

  <rect class="walls" x={-@width / 2} y={-@height} width={@width} height={@height} rx="0.8"/>
  <path class="fold" d="M{-@width / 2} {3 - @height}h{@width}"/>
  <path class="tape" d="M-3 {-@height}h6v{@height / 4 + 3}l-1.5 -1l-1.5 1l-1.5 -1l-1.5 1z"/>
  <path class="fold" d="M{4 - @width / 2} -3v-4l-1 1.4m1 -1.4l1 1.4m2 2.6v-4l-1 1.4m1 -1.4l1 1.4"/>
  <rect class="label" x={@width / 2 - 13} y="-9" width="10.5" height="6.5" rx="0.5"/>
  <path class="barcode" d="M{@width / 2 - 12} -5.7h8.5"/>
}

// A picture that's just large enough for an open carton. The style --square sets its scale.
pub view CartonFrame(carton: Carton, children: view(), ...svg) {
  live width = carton.width * square + 14
  live height = carton.height * square + 10

  <svg
    viewBox="{-@width / 2} {3 - @height} {@width} {@height}"
    style.width="calc({@width} * var(--square) / {square})"
    ...
  >
    children()
  </svg>
}

pub view ParcelPicture(parcel: Parcel) {
  <CartonFrame carton={parcel.carton} role="img" aria-label={describe(parcel)}>
    <OpenParcel parcel={parcel}/>
  </CartonFrame>
}
