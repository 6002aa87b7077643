// The customer's review goes by the air that could have been avoided, so a hard order is no excuse
// and no handicap.

pub table Review | stars: Int | words: Str {
  flawless       | 5          | "Nobody could have packed it better. I've framed the boxes."
  glowing        | 5          | "I shook every box, and barely heard a thing."
  good           | 4          | "Neatly done. The cat was hoping for more room."
  mixed          | 3          | "It all arrived, though some of it had been for a walk."
  poor           | 2          | "I found my order in the end. Bring a flashlight."
  scathing       | 1          | "I didn't order this much air, and the cat has sublet a box."
}

pub table review_for(avoidable_air: Int) -> Review {
  0        => :flawless
  1..=10   => :glowing
  11..=30  => :good
  31..=70  => :mixed
  71..=130 => :poor
  else     => :scathing
}
