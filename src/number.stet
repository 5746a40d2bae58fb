// The exact decimals that amounts of rain, weights and percents are given in.
pub type Number = Decimal(6)

// Reads 12.5 or 12,5. A number with too many places is refused, and never rounded.
pub fn parse(text: Str) -> Number? { Number.read(text.replace(",", ".")) }
