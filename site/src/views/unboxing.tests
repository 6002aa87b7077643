// What's sealed is the layout that the packer showed, wherever the page draws it afterward.
import test_tabs { BrowserTab, css, wait }

import ../hindsight { best_parcels }
import ../orders
import ../test_helpers/measuring { DrawnBox, drawn_box, start_without_motion }
import ../test_helpers/playing { careless, hurry_in, play }

with test_tabs

// The opened boxes, from the first. Each one's caption has to agree with its picture.
fn unboxed(tab: BrowserTab) -> List<DrawnBox> {
  captions = tab.texts(css(".unboxing b"))
  boxes = List.filled_by(captions.size, i => drawn_box(tab, ".unboxing li:nth-child({i + 1})"))
  expect captions == boxes.map(box => if box.air() == 0 { "Perfect" } else { "{box.air()} air" })
  boxes
}

test "each box leaves the bench, joins the row and is delivered just as it was shown" {
  set_time_limit(120s)
  tab = start_without_motion()
  var shown = List<DrawnBox>()

  // The player seals these, in all five cartons.
  for size in [1, 2, 2, 1, 3, 5, 3, 7] {
    hurry_in(tab, size)
    shown.push(drawn_box(tab, ".packing"))
    tab.press("space")
    expect drawn_box(tab, ".departing") == shown.last()
  }

  expect Set.of(shown.map(box => box.rows[0].size)).size == 5

  // The packer seals one when its slip is full, and another after the last item.
  hurry_in(tab, 8)
  shown.push(drawn_box(tab, ".packing"))
  hurry_in(tab, 1)
  expect drawn_box(tab, ".departing") == shown.last()
  expect unboxed(tab) == shown

  hurry_in(tab, 3)
  shown.push(drawn_box(tab, ".packing"))
  wait(4s)
  expect unboxed(tab) == shown
  expect shown.flat_map(box => box.goods) == orders.items_for(1).map(item => Text(item.good.name))
  expect tab.texts(css("h2 strong")) == ["{shown.sum(box => box.air())}"]
}

test "the best possible is drawn square for square as it's packed" {
  set_time_limit(120s)
  tab = start_without_motion()
  play(tab, careless)
  tab.click("The best possible")
  boxes = unboxed(tab)
  parcels = best_parcels(orders.items_for(1), :usual)
  expect boxes.size == parcels.size
  for i, parcel in parcels {
    expect boxes[i].goods == parcel.items.map(item => Text(item.good.name))
    expect boxes[i].rows.size == parcel.carton.height
    for row, line in boxes[i].rows {
      marks = List.filled_by(parcel.carton.width, x => {
        piece = parcel.pieces.first_where(piece => piece.covers(x, parcel.carton.height - 1 - row))
          else return "."
        "{piece.item.number - parcel.items[0].number + 1}"
      })

      expect line == marks.join("")
    }
  }
}
