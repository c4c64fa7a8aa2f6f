// Weights are kept and shown exactly, in hundredths of a gram.
pub type Grams = Decimal(2)
