// The supervisor's rules. None is built in, so whatever they don't list is forbidden.
import ./span { Span }

// What a piece of equipment is designated for.
pub type Status = meat | dairy | neutral

// What is cooked or served with a piece.
pub type Food = meat | dairy | neutral

// A number of pieces. It has to fit in the 32 bits that the graph library gives a capacity.
pub type Quantity = Int where 1 <= it <= 4_294_967_295

// Equipment of these kinds, while it has this status, may be used for these foods.
pub data PermittedUse { kinds: List<Text>, status: Status, foods: List<Food> }

// A way to change the status of some kinds of equipment.
pub data Procedure {
  name: Text,
  kinds: List<Text>,
  from: Status,
  to: Status,
  wait_before: Wait = 0s,  // How long a piece has to be out of use before the work starts.
  work: WorkTime,          // A supervisor is present for all of it.
  wait_after: Wait = 0s,   // How long it's left alone afterward.
  batch: Quantity = 1,     // The most pieces that one task converts.
}

pub type Wait = Duration where it >= 0s
pub type WorkTime = Duration where it > 0s

pub data Rules {
  uses: List<PermittedUse>,
  procedures: List<Procedure> = [],
  no_work: List<Span> = [],
}

pub fn Rules.permits(self, kind: Text, status: Status, food: Food) -> Bool {
  @uses.any(use => use.status == status and use.foods.has(food) and use.kinds.has(kind))
}
