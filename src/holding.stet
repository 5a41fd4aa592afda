// A rank that a character has or asks for, together with how it's paid for.
import ./ruleset { Gain }

// Levels and classes have no payment.
pub data Holding { gain: Gain, payment: Payment? }

// The pick that pays for a rank of a skill or a talent. A replacement takes it over whole.
pub data Payment {
  group: Text,     // by `source.key`. A replacement has to be in this group too.
  sponsor: Gain?,  // the class rank that allowed the pick. A pick from `levels` has none.
}

pub fn Holding.sponsor(self) -> Gain? { (try @payment).sponsor }

// The ranks of each ability come lowest first.
pub spec fn is_in_order(held: [Holding]) -> Bool {
  every at, later in held {
    every earlier in held[..at] {
      earlier.gain.ability != later.gain.ability or earlier.gain.rank < later.gain.rank
    }
  }
}
