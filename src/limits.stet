// How much may be stored, and what a caller is told who would go past that.

// The store's rules take only a Literal as a message, so the number can't be put into it by code.
pub table Limit | most: Int | message: Literal {
  models        | 5_000     | "There can be at most 5,000 models."
  retirements   | 200       | "There can be at most 200 retirements."
  warnings      | 100       | "A model can have at most 100 warnings."
}

expect Limit.all.all(limit => limit.message.contains(" {limit.most.with_commas()} "))
