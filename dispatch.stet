// Compact tables for multiple dispatch: choosing a method by the kinds of several arguments.

pub module

import ./src/kinds
import ./src/tables

pub type Kind = kinds.Kind
pub type Hierarchy = kinds.Hierarchy
pub type KindError = kinds.KindError

pub type Table = tables.Table
pub type Answer = tables.Answer
pub type BuildError = tables.BuildError
pub type CallError = tables.CallError
pub type TooLarge = tables.TooLarge
pub type Ambiguity = tables.Ambiguity
pub type Proposal = tables.Proposal
pub type ProposalError = tables.ProposalError
