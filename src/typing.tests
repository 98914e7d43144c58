// What the officer types: the special keys, and the keys that enter the closings that tests share.

pub const up = "\x1b[A"
pub const down = "\x1b[B"
pub const home = "\x1b[H"
pub const end = "\x1b[F"
pub const escape = "\x1b"
pub const clear = "\x15"

// Three claims that the price doesn't cover, entered out of order, with the last of them selected.
pub const the_house = "aCredit Union\r60000\r2018-09-14\raFirst Bank\r250000\r2015-03-02\r"
  + "aRoofer\r30000\r2023-06-30\rp280000\r"

// README.md's first example: the house, with Roofer lifted wholly above First Bank.
pub const lifted_house = the_house + "l" + up + "\r"

// The house, with three costs and a price of $320,000.
pub const elm_street =
  the_house + "oProperty tax\r4200\roCommission\r6%\roTitle fee\r1,800\rp320000\r" + end

// Alder, Birch and Cedar, in that order, who are owed $100,000 each. There's no price.
pub const trees =
  "aAlder\r100000\r2015-01-01\raBirch\r100000\r2016-01-01\raCedar\r100000\r2017-01-01\r"

// Bank is paid its $100, and Roofer $20 of its $50 until it's lifted.
pub const two_claims = "aBank\r100\r2015-03-02\raRoofer\r50\r2023-06-30\rp120\r"
pub const one_lift = two_claims + "l\r"

// How many times an arrow is pressed.
pub type Steps = Int where 0 <= it <= 4
