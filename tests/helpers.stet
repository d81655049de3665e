// What several of the tests and the scripts in test/ share.

import ../dispatch { Hierarchy, Kind, Proposal, ProposalError }

// This is `expect` for a script.
pub fn check(is_right: Bool, what: Str) {
  if not is_right { panic("wrong {what}") }
}

// Adds a kind whose name doesn't matter.
pub fn add(edit kinds: Hierarchy, parents: [Kind], is_abstract: Bool = false) -> Kind {
  kinds.add("K{kinds.size()}", parents, is_abstract) catch e { panic("{e}") }
}

// A list of proposals or its refusal, as a value that can be compared.
pub type Proposed = listed(List<Proposal>) | refused(ProposalError)

pub fn Proposed.by(propose: fn() -> List<Proposal> fails ProposalError) -> Proposed {
  Proposed.listed(propose()) catch problem { :refused(problem) }
}
