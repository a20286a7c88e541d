import random
import ./contracts { Gross, Reinstatement }
import ./helpers/catalogs { draw_catalog }
import ./helpers/portfolios { draw_portfolio, draw_tower }
import ./money { max_amount }

const low = Layer { name: "low", attachment: 100, event_limit: 100, yearly_cap: 250, share: 50 }
const high = Layer { name: "high", attachment: 200, event_limit: 100, yearly_cap: 100 }

// Each list has one year's insured losses.
fn price_of(layers: [Layer], insured: [List<Amount>], year_count: YearNumber) -> Pricing {
  tower = Tower.new(layers)
  years = List.filled_by(insured.size, y => {
    ledger.settle_year(y + 1, insured[y].map(loss => Gross { damage: loss, insured: loss }), tower)
  })

  price(years, year_count, tower)
}

test "a layer's figures are over all the years, with or without storms" {
  // The full losses are 250, 51 and 0, of which the reinsurer pays 125, 25 and 0.
  expect price_of([low], [[200, 200, 200], [151], [100]], 4).layers == [
    Price {
      years_hit: 2,
      years_used_up: 1,
      average: 38,
      deviation: 52,
      loss_on_line: 7525,
      premium: 38,
    },
  ]
}

test "reinstatements lower the premium, which starts from the unrounded average" {
  // 150 and 51 are reinstated, so the first is 37.5 / (1 + 0.05 * 50.25 / 100), or 36.58.
  rates: List<Reinstatement> = [5, 5.5, 100, 1000]
  premiums = rates.map(reinstatement => {
    price_of([Layer { ..low, reinstatement }], [[200, 200, 200], [151]], 4).all.premium
  })

  expect premiums == [37, 36, 25, 6]
}

test "nothing is reinstated if the cap is no more than the limit" {
  layer = Layer { ..high, yearly_cap: each(60, 100), reinstatement: 1000 }
  expect price_of([layer], [[260]], 2).all.premium == 30
}

test "a year counts once for all the layers, whose payments are added before the deviation" {
  pricing = price_of([low, high], [[300, 300, 300], [300], [101]], 4)
  expect pricing.layers.map(one => (one.years_hit, one.years_used_up)) == [(3, 1), (2, 2)]
  expect pricing.all == Price {
    years_hit: 3,
    years_used_up: 2,
    average: 94,
    deviation: 97,
    loss_on_line: none,
    premium: 94,
  }
}

test "the layers' totals may be beyond an Int" {
  tenth = max_amount / 10
  layers = List.filled_by(10, i => {
    Layer { name: "{i}", attachment: i * tenth, event_limit: tenth, yearly_cap: max_amount }
  })

  all = price_of(layers, [List.filled(10, Amount(max_amount))], 1).all
  expect all.average == i128(max_amount) * 10 and all.premium == all.average and all.deviation == 0
}

test "a layer's price is the same without the other layers" (seed: u32) {
  var rng = random.new(seed)
  portfolio = draw_portfolio(edit rng)
  (tower, catalog) = (draw_tower(portfolio, edit rng), draw_catalog(edit rng))
  pricing = price(ledger.run_catalog(catalog, portfolio, tower), catalog.year_count, tower)
  for i, layer in tower.layers {
    alone = Tower.new([layer])
    expect price(ledger.run_catalog(catalog, portfolio, alone), catalog.year_count, alone).layers
      == [pricing.layers[i]]
  }
}
