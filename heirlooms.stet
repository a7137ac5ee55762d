// Divides an estate's belongings among heirs with unequal shares, by their sealed valuations.
//
// This is all that other projects can import. The code and its claims are in src/. Nothing here
// reads or prints.
//
// An Inventory's amounts are whole units with up to two decimals, as in its JSON. An Estate's, and
// every answer's, are cents.
pub module

import json
import ./src/division
import ./src/estate
import ./src/instalments
import ./src/inventory
import ./src/report
import ./src/shares
import ./src/statement
import ./src/terms

// What the executor enters, in whole units with up to two decimals. `to_estate` checks it.
pub type Inventory = inventory.Inventory
pub type Item = inventory.Item
pub type HeirEntry = inventory.HeirEntry
pub type Name = inventory.Name
pub type Money = inventory.Money
pub type Amount = inventory.Amount
pub type Share = shares.Share
pub type Problem = inventory.Problem

// What there is to divide, in cents. Building an Estate that breaks its conditions panics.
pub type Estate = estate.Estate
pub type Heir = estate.Heir
pub type Lot = estate.Lot
pub type MarkedLot = estate.MarkedLot
pub type Bequest = estate.Bequest
pub type Cents = estate.Cents
pub type Parts = estate.Parts

// The terms for paying over the years, in an Inventory or an Estate.
pub type Terms = terms.Terms
pub type Years = terms.Years
pub type Rate = terms.Rate
pub type BasisPoints = terms.BasisPoints

// Who gets what and who pays what, in cents, and one heir's view of that.
pub type Division = division.Division
pub type Fate = estate.Fate
pub type Schedule = instalments.Schedule
pub type Instalment = instalments.Instalment
pub type Statement = statement.Statement
pub type Entry = statement.Entry
pub type Account = statement.Account
pub type Deferral = statement.Deferral

// Reads an Inventory from JSON, and checks it.
pub fn read_estate(source: [u8]) -> Estate fails Problem | json.Error {
  inventory.read_estate(source)
}

// Returns the position of the heir with this name, ignoring case, invisible characters, the spaces
// around it, and the kind or number of spaces between its words.
pub fn find_heir(heirs: [Heir], name: Str) -> Size? { estate.find_heir(heirs, name) }

// Gives each lot to an heir or sells it, and works out payments that are within everyone's limits.
pub fn divide(entered: Estate) -> Division { division.divide(entered) }

// One heir's list and account, in their own valuations.
pub fn statement_for(divided: Division, heir: Size) -> Statement {
  require heir < divided.estate.heirs.size

  statement.statement_for(divided, heir)
}

// The text for the executor.
pub fn summary(divided: Division) -> Text { report.summary(divided) }

// The text for one heir.
pub fn statement_text(own: Statement) -> Text { report.statement_text(own) }
