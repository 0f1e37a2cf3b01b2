// Amounts are whole dollars, euros and so on, since nobody paints a band for the cents.

pub const max_money = 1_000_000_000

pub type Money = Int where 0 <= it <= max_money, "Enter a whole amount, up to 1,000,000,000."
pub type Amount = Int where 1 <= it <= max_money, "Enter a whole amount from 1 to 1,000,000,000."
