// What the shop sells. Every length in the game is a whole number of squares.

// Nothing is longer than the largest carton.
pub type Length = Int where 1 <= it <= 11

pub table Good | label: Str        | width: Length | height: Length {
  battery      | "battery"         | 1             | 1
  die          | "lucky die"       | 1             | 1
  sardines     | "tin of sardines" | 2             | 1
  sunglasses   | "pair of shades"  | 2             | 1
  hot_sauce    | "hot sauce"       | 1             | 2
  banana       | "banana"          | 3             | 1
  lava_lamp    | "lava lamp"       | 1             | 3
  plunger      | "plunger"         | 1             | 4
  baguette     | "baguette"        | 5             | 1
  duck         | "rubber duck"     | 2             | 2
  clock        | "alarm clock"     | 2             | 2
  doughnut     | "doughnut"        | 2             | 2
  toaster      | "toaster"         | 3             | 2
  gnome        | "garden gnome"    | 2             | 3
  boombox      | "boombox"         | 4             | 2
  dartboard    | "dartboard"       | 3             | 3
  trumpet      | "trumpet"         | 5             | 2
  television   | "television"      | 4             | 3
}

// One good on the belt. Its number is its place in the order of arrival, counted from 0.
pub data Item { key number: Int, good: Good }

pub fn Item.area(self) -> Int { @good.width * @good.height }

pub fn numbered(goods: [Good]) -> List<Item> {
  claim result.size == goods.size
  claim every i, item in result { item.number == i and item.good == goods[i] }

  List.filled_by(goods.size, number => Item { number, good: goods[number] })
}
