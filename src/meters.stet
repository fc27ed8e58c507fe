// A length as the user writes and reads it. Its `units` are millimeters.
pub type Meters = Decimal(3)
