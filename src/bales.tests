const pet = Terms { kg: 100, price: 3.2, limit_percent: 4, lower_price: 1.6 }

test "one gram over the limit brings the lower price on the whole bale" {
  expect Bale { grams: 100_000, foreign_grams: 4000 }.value(pet) == 320
  expect Bale { grams: 100_000, foreign_grams: 4001 }.value(pet) == 160
}

test "each bale is judged alone, and a started one isn't sold" {
  var stock = Stock(pet)
  stock.add(99_999, is_foreign: false)
  expect stock.finished_value() == 0
  stock.add(1, is_foreign: false)
  stock.add(5000, is_foreign: true)
  stock.add(96_000, is_foreign: false)
  stock.add(505, is_foreign: true)
  expect stock.finished == [Bale { grams: 100_000 }, Bale { grams: 101_000, foreign_grams: 5000 }]
  expect stock.over_limit_count() == 1
  expect stock.finished_value() == 481.6
  expect stock.started_value() == 0.8
}
