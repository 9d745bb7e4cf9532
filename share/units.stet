// The numbers that people enter. A form shows the message that follows each `where`.

pub type Hundredths = Decimal(2)

// The requests a second that a feature costs for each thousand fans.
pub type Rate = Hundredths where 0.01 <= it <= 100_000, "Enter a load from 0.01 to 100,000."
