import ./field { Field, Id, Year, Yield }

// A field of 100 acres at $10 a bushel, so each bushel above or below its guarantee of 40 is worth
// $1,000. Its premium is $2,000, and its yields begin in 2020.
pub fn plain_field(id: Id, yields: [Yield]) -> Field {
  var by_year = Map<Year, Yield>()
  for at, harvested in yields { by_year[2020 + at] = harvested }

  Field {
    id,
    name: "Field {id}",
    crop: "Wheat",
    location: "Home",
    acres: 100,
    guarantee: 40,
    price: 10,
    premium: 20,
    yields: by_year,
  }
}
