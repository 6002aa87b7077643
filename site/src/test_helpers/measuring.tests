// Reads boxes back from what Chromium really draws.
import test_tabs { BrowserTab, css }

import ../views/goods_art { square }
import ./playing { start_order_one }

// `rows` is the carton, a row at a time from the top. Each square has the place in `goods` of the
// one that's drawn over it, counted from 1, or a dot if it's empty.
pub data DrawnBox { goods: List<Text>, rows: List<Text> }

pub fn DrawnBox.air(self) -> Int { @rows.join("").bytes.count(mark => mark == '.') }

pub fn start_without_motion() -> BrowserTab {
  tab = start_order_one()
  tab.set_reduced_motion(true)
  tab
}

// The one open box that's drawn inside the element with this selector.
pub fn drawn_box(tab: BrowserTab, selector: Str) -> DrawnBox {
  carton = css("{selector} .inside")
  (columns, rows) = (in_squares(tab, carton, "width"), in_squares(tab, carton, "height"))
  inside = tab.bounding_box(carton)
  pieces = tab.bounding_boxes(css("{selector} .wrapper"))

  // The carton is the first child, and the pieces follow it.
  goods = List.filled_by(pieces.size, i => {
    tab.attribute(css("{selector} .piece:nth-child({i + 2}) .wrapper"), "data-good")
      else panic("a wrapper names its good")
  })

  lines = List.filled_by(rows, row => {
    var line = ""
    for column in 0..columns {
      x = inside.x + inside.width * (F64(column) + 0.5) / F64(columns)
      y = inside.y + inside.height * (F64(row) + 0.5) / F64(rows)
      for i, piece in pieces {
        if 0.0 < x - piece.x < piece.width and 0.0 < y - piece.y < piece.height {
          line.add("{i + 1}")
        }
      }

      line = line.pad_end(column + 1, fill: '.')
    }

    line
  })

  DrawnBox { goods, rows: lines }
}

pub fn in_squares(tab: BrowserTab, target: Str, attribute: Str) -> Int {
  length = tab.attribute(target, attribute)?.to_int() else panic("it has no {attribute}")
  length / square
}

// From the smallest phone, less the browser's bars, to a desktop. Some are just either side of a
// width at which the layout changes.
pub fn windows() -> List<(Int, Int)> {
  [320, 360, 412, 480, 568, 640, 641, 740, 900, 901, 1280]
    .flat_map(width => [280, 360, 450, 500, 560, 640, 800, 920].map(height => (width, height)))
    .filter(((width, height)) => max(width, height) >= 480)
}
