// These measure what Chromium really draws.
import test_tabs { BoundingBox, css, wait }

import ../playing { careless, let_in, play, start_order_one }
import ./measuring { drawn_box, start_without_motion }

with test_tabs

test "the bench shows the packer's layout, and shows it again when he rearranges" {
  tab = start_without_motion()
  let_in(tab, 2)
  expect drawn_box(tab, ".packing").rows == ["..1.", "221.", "221."]
  let_in(tab, 3)
  expect drawn_box(tab, ".packing").rows == ["33..1", "22551", "22551", "44444", "44444"]
}

test "an item goes in as it touches the beam, and is the same size in the carton" {
  tab = start_without_motion()
  wait(3200ms)
  banana = tab.bounding_box(css(".conveyor [data-good=banana]"))
  expect 0.0 < banana.x - tab.bounding_box(css(".scanner")).x < banana.height
  wait(300ms)
  expect (tab.bounding_box(css(".bench [data-good=banana]")).width - banana.width).abs() < 1.0
}

test "the whole pile is in the picture, on the ground, with no box through another" {
  set_time_limit(120s)
  for box_sizes in [careless, List.filled(36, 1)] {
    tab = start_without_motion()
    play(tab, box_sizes)
    picture = tab.bounding_box(css(".doorstep"))
    boxes = tab.bounding_boxes(css(".delivered .walls"))
    expect boxes.size == box_sizes.size
    for box in boxes {
      expect picture.x < box.x
        and box.x + box.width < picture.x + picture.width
        and picture.y < box.y

      // Neighbors share an outline, so that's left out.
      core = BoundingBox {
        x: box.x + 2.0,
        y: box.y + 2.0,
        width: box.width - 4.0,
        height: box.height - 4.0,
      }

      expect boxes.count(other => other.overlaps(core)) == 1
    }

    expect (boxes[0].y + boxes[0].height - tab.bounding_box(css(".step")).y).abs() < 2.0
  }
}

test "a phone shows the belt and the button together" {
  for (width, height) in [(360, 640), (390, 750), (844, 390)] {
    tab = start_order_one()
    tab.resize(width, height)
    button = tab.bounding_box("Seal the box")
    expect button.y + button.height <= F64(height)
    expect not tab.overflows_horizontally(css("html"))
  }
}
