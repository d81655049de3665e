// Compact tables for multiple dispatch: choosing a method by the kinds of several arguments.

pub module

import ./src/answers
import ./src/kinds
import ./src/tables

pub type Kind = kinds.Kind
pub type Hierarchy = kinds.Hierarchy
pub type KindError = kinds.KindError

pub type Table = tables.Table
pub type Answer = answers.Answer
pub type BuildError = answers.BuildError
pub type CallError = answers.CallError
pub type TooLarge = answers.TooLarge
pub type Ambiguity = answers.Ambiguity
pub type Miss = answers.Miss
pub type Survey = answers.Survey
pub type Proposal = answers.Proposal
pub type ProposalError = answers.ProposalError
