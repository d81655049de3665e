// Compact tables for multiple dispatch: choosing a method by the kinds of several arguments.

pub module

import ./src/kinds

pub type Kind = kinds.Kind
pub type Hierarchy = kinds.Hierarchy
pub type KindError = kinds.KindError
