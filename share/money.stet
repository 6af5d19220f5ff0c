// What every study on this board pays in, as an ISO 4217 code. Changing it converts nothing.
pub const currency = "USD"

pub type Money = Decimal(2)
