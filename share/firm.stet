// Which overtakings stand even if drivers misremember their times, or forget to say that they left.

// How many minutes a typed time may be off, either way.
pub type Allowance = Int where 0 <= it <= 60, "Enter a whole number of minutes from 0 to 60."
