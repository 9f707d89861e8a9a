// A quick look at what a number could lead to, which tells the search what to try first.
import ./catalog { Quantity, Stock }
import ./fit { Verdict }
import ./offer { Standing }

// The most of a number that could be supplied: by parts that fit, and by parts that fit or might.
// Branches that share a part each count all of its stock, so the truth may be less.
pub data Prospect { fitting: Stock, possible: Stock, could_fit: Bool }

pub const hopeless = Prospect { fitting: 0, possible: 0, could_fit: false }

pub const unlimited = Prospect {
  fitting: Int.max_value(),
  possible: Int.max_value(),
  could_fit: true,
}

pub fn Prospect.new(verdict: Verdict, stock: Stock) -> Prospect {
  match verdict {
    :fits => Prospect { fitting: stock, possible: stock, could_fit: true }
    :depends => Prospect { fitting: 0, possible: stock, could_fit: true }
    :does_not_fit => hopeless
  }
}

pub fn Prospect.standing(self, quantity: Quantity) -> Standing {
  if not @could_fit { return :does_not_fit }
  if @fitting >= quantity { return :ready }
  if @possible >= quantity { :to_confirm } else { :not_in_stock }
}

pub fn either(a: Prospect, b: Prospect) -> Prospect {
  Prospect {
    fitting: max(a.fitting, b.fitting),
    possible: max(a.possible, b.possible),
    could_fit: a.could_fit or b.could_fit,
  }
}

// The prospect for sets that also need `quantity` of another part.
pub fn Prospect.together_with(self, other: Prospect, quantity: Quantity) -> Prospect {
  Prospect {
    fitting: min(@fitting, other.fitting / quantity),
    possible: min(@possible, other.possible / quantity),
    could_fit: @could_fit and other.could_fit,
  }
}
