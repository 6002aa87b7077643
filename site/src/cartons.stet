import ./goods { Length }

// From the smallest to the largest. The sizes are awkward on purpose: each suits different goods,
// and the last is far too large.
pub table Carton | label: Str | width: Length | height: Length {
  tiddler        | "Tiddler"  | 3             | 2
  shoebox        | "Shoebox"  | 4             | 3
  plank          | "Plank"    | 7             | 2
  hatbox         | "Hatbox"   | 5             | 5
  behemoth       | "Behemoth" | 11            | 8
}

pub fn Carton.area(self) -> Int { @width * @height }
