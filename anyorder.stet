// Matches patterns against terms whose operators may ignore order or grouping.
//
// Declare `Laws`, and make a `Pattern`, a `Rule` or a `Rewriter` from terms that you build or
// `parse`. README.md has an example.

pub module

import scan
import ./bindings
import ./budget
import ./laws
import ./matches
import ./pattern
import ./portions
import ./rewriter
import ./rewriting
import ./rule
import ./syntax
import ./term

pub type Term = term.Term
pub type Kind = term.Kind
pub type Laws = laws.Laws
pub type Bindings = bindings.Bindings
pub type Value = bindings.Value
pub type BadVariable = bindings.BadVariable
pub type Pattern = pattern.Pattern
pub type Matches = matches.Matches
pub type Portions = portions.Portions
pub type Portion = portions.Portion
pub type Rule = rule.Rule
pub type RewriteRule = rewriter.RewriteRule
pub type Rewriter = rewriter.Rewriter
pub type Rewriting = rewriting.Rewriting
pub type RewriteStep = rewriting.RewriteStep
pub type OutOfBudget = budget.OutOfBudget
pub type ParseError = scan.ParseError

pub const default_budget = budget.default_budget

// Reads a term such as `plus(a, times(2, ?x), ?rest*)`. Printing a term gives text that this reads.
pub fn parse(text: Str) -> Term fails ParseError { term.from_outline(syntax.parse(text)) }
