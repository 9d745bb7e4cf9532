// The numbers that people enter. A form shows the message that follows each `where`.

pub type Hundredths = Decimal(2)

// The requests a second that a feature costs for each thousand fans.
pub type Rate = Hundredths where 0.01 <= it <= 100_000, "Enter a load from 0.01 to 100,000."

// How many fans are using the app at once.
pub type Crowd = Int where 0 <= it <= max_crowd, "Enter a crowd of up to a billion fans."

// The requests a second that the servers can take.
pub type Capacity = Int where 1 <= it <= 1_000_000_000, "Enter a capacity from 1 to a billion."

// How long a match keeps the servers busy, from its kick-off.
pub type Minutes = Int where 1 <= it <= 1_440, "Enter whole minutes from 1 to 1,440."

pub const usual_minutes = 120
pub const max_crowd = 1_000_000_000
pub const max_features = 200
pub const max_needs = 10
