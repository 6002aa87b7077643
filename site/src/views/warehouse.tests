// These measure what Chromium really draws.
import test_tabs { BoundingBox, css, wait }

import ../hindsight { best_parcels }
import ../orders
import ../test_helpers/measuring { drawn_box, in_squares, start_without_motion }
import ../test_helpers/playing { careless, flawless, hurry_in, let_in, play, start_order_one }
import ../test_helpers/reading { coming_up }

with test_tabs

test "the bench shows the packer's layout, and shows it again when he rearranges" {
  tab = start_without_motion()
  let_in(tab, 2)
  expect drawn_box(tab, ".packing").rows == ["..1.", "221.", "221."]
  let_in(tab, 3)
  expect drawn_box(tab, ".packing").rows == ["33..1", "22551", "22551", "44444", "44444"]
}

test "a reload brings back the same layout" {
  tab = start_without_motion()
  let_in(tab, 5)
  tab.reload()
  expect drawn_box(tab, ".packing").rows == ["33..1", "22551", "22551", "44444", "44444"]
}

test "with the animations on, the pieces settle into the packer's layout, and leave in it" {
  tab = start_order_one()
  let_in(tab, 5)
  wait(500ms)
  shown = drawn_box(tab, ".packing")
  expect shown.rows == ["33..1", "22551", "22551", "44444", "44444"]
  tab.press("space")
  wait(100ms)
  expect drawn_box(tab, ".departing") == shown
}

test "once the television is taken out, the Hatbox leaves in the layout that it had" {
  tab = start_order_one()
  let_in(tab, 6)
  tab.press("backspace")
  wait(100ms)
  expect drawn_box(tab, ".departing").rows == ["33..1", "22551", "22551", "44444", "44444"]
  wait(500ms)
  expect drawn_box(tab, ".packing").rows == ["1111", "1111", "1111"]
}

test "an item goes in as it touches the beam, and is the same size in the carton" {
  tab = start_without_motion()
  wait(3200ms)
  banana = tab.bounding_box(css(".conveyor [data-good=banana]"))
  expect 0.0 < banana.x - tab.bounding_box(css(".scanner")).x < banana.height
  wait(300ms)
  expect (tab.bounding_box(css(".bench [data-good=banana]")).width - banana.width).abs() < 1.0
}

test "the whole pile is in the picture, on the ground, with no box through another" {
  set_time_limit(120s)
  for box_sizes in [careless, List.filled(36, 1)] {
    tab = start_without_motion()
    play(tab, box_sizes)
    picture = tab.bounding_box(css(".doorstep"))
    boxes = tab.bounding_boxes(css(".delivered .walls"))
    expect boxes.size == box_sizes.size
    for box in boxes {
      expect picture.x < box.x
        and box.x + box.width < picture.x + picture.width
        and picture.y < box.y

      // Neighbors share an outline, so that's left out.
      core = BoundingBox {
        x: box.x + 2.0,
        y: box.y + 2.0,
        width: box.width - 4.0,
        height: box.height - 4.0,
      }

      expect boxes.count(other => other.overlaps(core)) == 1
    }

    expect (boxes[0].y + boxes[0].height - tab.bounding_box(css(".step")).y).abs() < 2.0
  }
}

test "each sticker in the pile is on a box of its own carton's size" {
  tab = start_order_one()
  play(tab, flawless)
  drawn = List.filled_by(flawless.size, i => {
    box = ".doorstep > :nth-child({i + 1} of .dropped)"
    walls = css("{box} .walls")
    size = "{in_squares(tab, walls, "width")}×{in_squares(tab, walls, "height")}"
    "{size} {tab.texts(css("{box} .sticker"))[0]}"
  })

  packed = best_parcels(orders.items_for(1), :usual)
    .map(parcel => "{parcel.carton.width}×{parcel.carton.height} {parcel.air()}")
  expect drawn.sorted() == packed.sorted()
}

test "the goods on the belt are the next five, all through an order" {
  tab = start_order_one()
  order = orders.items_for(1)
  for arrived in 0..order.size {
    for i, item in order[arrived..min(arrived + 5, order.size)] {
      rider = ".rider:nth-child({i + 1})"
      expect tab.attribute(css("{rider} .wrapper"), "data-good") == item.good.name
      expect tab.texts(css("{rider} text")) == ["{item.good.width}×{item.good.height}"]
    }

    hurry_in(tab, 1)
  }

  expect coming_up(tab) == "The belt is empty" and tab.count(css(".rider")) == 0
}

test "a phone shows the belt and the button together" {
  for (width, height) in [(360, 640), (390, 750), (844, 390)] {
    tab = start_order_one()
    tab.resize(width, height)
    button = tab.bounding_box("Seal the box")
    expect button.y + button.height <= F64(height)
    expect not tab.overflows_horizontally(css("html"))
  }
}

test "a small phone on its side shows the open box while the button is in reach" {
  tab = start_without_motion()
  tab.resize(640, 280)
  let_in(tab, 6)
  tab.hover("Seal the box")
  expect tab.bounding_box(css(".packing .inside")).y >= 0.0
}

test "a phone on its side shows the pile when it's delivered" {
  set_time_limit(120s)
  tab = start_without_motion()
  tab.resize(844, 390)
  play(tab, careless)
  expect tab.bounding_boxes(css(".delivered .walls")).all(box => box.y >= 0.0)
}
