import ./helpers { statement_of }
import ./statement { Kind }

const ann = Kind.client_deposit("Ann")

fn worths_of(pairs: [(Str, Amount)]) -> List<Worth> {
  pairs.map(((asset, amount)) => Worth { asset, amount })
}

fn three_assets() -> Statement {
  statement_of([
    (ann, 60),
    (:purchase("Yacht"), 10),
    (:purchase("Flat 2"), 20),
    (:purchase("Car"), 30),
  ])
}

test "a worth goes to the asset that it names, however that's spelled" {
  given = worths_of([("CAR", 0), (" fl\u{ad}at\u{a0} 2 ", 25)])
  expect Valuation.of(three_assets(), given).worths == [none, 25, 0]
}

test "a worth is refused for an asset that's never bought" {
  given = worths_of([("Car", 1), (each("Boat", "Flat2", "Ann", "", "\u{200b}"), 1)])
  expect Valuation.of(three_assets(), given) fails BadWorth { position: 1, problem: :never_bought }
}

test "an asset can't be given again, even at the same worth or after a worth of 0" {
  given = worths_of([("Car", 0), ("Yacht", 1), (" car", each(0, 5))])
  expect Valuation.of(three_assets(), given) fails BadWorth { position: 2, problem: :given_again }
}
