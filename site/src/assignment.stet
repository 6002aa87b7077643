// What the player has been given to pack: one order, or a week of five.

// A kind's name is also its word in an address, as in `?week=1`.
pub type Kind = order | week

pub data Assignment { kind: Kind, number: Int }

// A week outranks an order.
pub fn Assignment.new(week: Int?, order: Int) -> Assignment {
  Assignment { kind: if week is none { :order } else { :week }, number: week else order }
}
