// What a table's calls return, and what they fail with.

import ./kinds { Kind }

// A method is known by its number, which is the index of its signature.
pub type Answer =
  // This method applies, and is more specific than every other that does.
  | method(Size)
  // These methods apply, and none that applies is more specific. They're in ascending order.
  | ambiguous(List<Size>)
  // No method applies.
  | missing

pub data Ambiguity {
  // The cell's group at each position. It holds every call whose kinds are in these groups.
  groups: List<Size>,
  // One of those calls, made of the first kind in each group. A survey only picks from the kinds
  // that are concrete and within its bounds.
  example: List<Kind>,
  // The methods that tie, in ascending order.
  tied: List<Size>,
}

// A cell in which no method applies. Its fields mean what an Ambiguity's do.
pub data Miss { groups: List<Size>, example: List<Kind> }

// What the possible calls within some bounds get.
pub data Survey {
  // The methods that win at least one of the calls, in ascending order.
  winners: List<Size>,
  // The number of cells in which one of the calls ties, and the number in which one misses.
  tie_count: Size,
  miss_count: Size,
  // The first of those cells, in ascending order of their groups.
  ties: List<Ambiguity>,
  misses: List<Miss>,
}

pub data Proposal {
  signature: List<Kind>,
  // What the calls that this signature would take over get today. That's usually a tie, for you to
  // decide. If it's a method, another proposal would tie with that method here, and giving this
  // signature that method's body keeps those calls as they are.
  replaces: Answer,
}

pub data TooLarge { group_counts: List<Size>, max_cells: Size }

pub type BuildError =
  // The method with this number has a signature that wouldn't be a valid call.
  | bad_signature(Size, CallError)
  // No signature could ever settle a tie between these two methods.
  | same_signature(Size, Size)
  | too_large(TooLarge)

pub type CallError =
  // This is the number of kinds that there should have been.
  | wrong_arity(Size)
  // The kind was added after the table was built, or is from a larger hierarchy. From `lookup_in`,
  // it means that the kind isn't in the hierarchy that was passed.
  | unknown_kind(Kind)

BuildError is Shown {
  fn text(self) -> Text {
    match self {
      :bad_signature(method, problem) => "in the signature of method {method}, {problem}"
      :same_signature(first, second) => "methods {first} and {second} have the same signature"
      :too_large(size) => "{size}"
    }
  }
}

TooLarge is Shown {
  fn text(self) -> Text { "the table needs {@cells()}, but max_cells is {@max_cells}" }
}

fn TooLarge.cells(self) -> Text {
  if @group_counts.is_empty() { return "one cell" }
  "{@group_counts.map(count => "{count}").join(" x ")} cells"
}

CallError is Shown {
  fn text(self) -> Text {
    match self {
      :wrong_arity(arity) => "the number of kinds has to be {arity}"
      :unknown_kind(kind) => "the kind with index {kind.index} isn't in the table's hierarchy"
    }
  }
}

pub type ProposalError =
  // There would be more than this many proposals.
  | too_many(Size)
  // With the proposals, the table would need at least this many cells, and more than its limit.
  | too_large(TooLarge)

ProposalError is Shown {
  fn text(self) -> Text {
    match self {
      :too_many(limit) => "settling every tie takes more signatures than max_proposals, {limit}"
      :too_large(size) => {
        needed = "the table needs at least {size.cells()}"
        "with the proposed signatures, {needed}, but max_cells is {size.max_cells}"
      }
    }
  }
}
