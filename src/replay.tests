import ./model { ModelLot, Plan, model_of }
import ./samples {
  acme, early_spinoff, full_heading, heading, merged, newest_first, oversale, renamed, replay_of,
  spun_off, the_purchase, the_purchases, the_sale,
}

fn gains_at(run: Replay, position: Size) -> List<Money> {
  Method.all.map(method => run.gains[position].under(method))
}

test "a history is replayed under the three methods" {
  run = replay_of(acme)
  expect run.stop is none and run.last_position() == 6
  expect gains_at(run, 4) == [3250, 1750, 2500]
  expect gains_at(run, 5) == [-3.33, -3.33, -3.33]
  expect gains_at(run, 6) == [750, 1250, 1000]
}

test "a step shows its security before and after the entry" {
  step = replay_of(acme).step(3)
  expect step.before.shares() == 200 and step.after.shares() == 400
}

test "a split finds its security in either case" {
  run = replay_of("{the_purchase}2021-06-01,split,acme,,,,2 for 1,\n{the_sale}")
  expect gains_at(run, 2) == [2500, 2500, 2500]
}

test "one day's splits are all replayed if their ratios differ" {
  splits = "2021-06-01,split,ACME,,,,2 for 1,\n2021-06-01,split,ACME,,,,3 for 1,\n"
  expect gains_at(replay_of("{the_purchase}{splits}{the_sale}"), 3) == [2833.33, 2833.33, 2833.33]
}

test "a split's ratio may have decimal places" {
  run = replay_of("{the_purchase}2021-06-01,split,ACME,,,,1.25 for 0.5,\n{the_sale}")
  expect gains_at(run, 2) == [2600, 2600, 2600]
}

test "a newest-first file has each day replayed from the bottom up" {
  run = replay_of(newest_first)
  expect run.history.entries.map(entry => entry.line) == [4, 3, 2]
  expect gains_at(run, 2) == [2500, 2500, 2500]
  expect Method.all.all(method => run.holdings[0].books.under(method).cost_held() == 500)
  expect run.holdings[0].shares() == 100
}

test "a day's unnamed purchases are numbered in the order of the replay" {
  run = replay_of(
    heading + """
      2022-03-01,sell,ACME,10,500.00,,,2021-05-05#2
      2021-05-05,buy,ACME,10,300.00,,,
      2021-05-05,buy,ACME,10,100.00,,,
      """
  )
  expect run.history.entries[..2].map(entry => "{entry.line} {entry.lot_name}")
    == ["4 2021-05-05", "3 2021-05-05#2"]
  expect gains_at(run, 2) == [400, 200, 300]
}

test "a file is newest first if its date falls more often than it rises" {
  run = replay_of("""
    {heading}2022-03-01,sell,ACME,50,2000.00,,,
    {newest_first.trim_prefix(heading)}2023-02-01,sell,ACME,50,2500.00,,,
    """)
  expect run.stop is none
  expect [2, 3, 4].map(position => gains_at(run, position))
    == [[2500, 2500, 2500], [1750, 1750, 1750], [2250, 2250, 2250]]
}

test "a file whose date rises as often as it falls is replayed from the top down" {
  run = replay_of("""
    {the_purchase}2021-06-01,sell,ACME,50,1500.00,,,
    2021-06-01,split,ACME,,,,2 for 1,
    2019-01-10,buy,ACME,100,600.00,,,
    """)
  expect gains_at(run, 2) == [1200, 1200, 1100]
}

test "an oversale stops the replay, and nothing after it is counted" {
  run = replay_of(acme + oversale)
  expect run.stop == some(:oversold(100)) and run.last_position() == 7
  expect run.holdings == replay_of(acme).holdings and run.gains == replay_of(acme).gains
  expect run.step(7).after == run.step(6).after and run.step(7).draws == holding.no_draws()
}

test "a history that starts with a sale stops at once" {
  run = replay_of("{heading}2020-01-01,sell,A,1,1,,,missing\n2020-01-01,buy,A,1,1,,,missing")
  expect run.refusal_at(0) == some(:oversold(0)) and run.step(0).after.shares() == 0
}

test "naming a lot that's already sold stops the replay" {
  run = replay_of(acme + "2024-01-01,sell,ACME,1,1,,,second")
  expect run.refusal_at(7) == some(:badly_named(:not_held("second")))
}

// The shares of a security that are left at the end, and their cost under each method.
fn left_of(run: Replay, name: Str) -> (Shares, List<Money>) {
  held = run.holdings[run.history.securities.find(name) else panic("no {name}")]
  (held.shares(), Method.all.map(method => held.books.under(method).cost_held()))
}

// The lots, which have to be the same under each method.
fn lots_in(run: Replay, held: Holding, name: Str) -> List<Text> {
  security = run.history.securities.find(name) else panic("no {name}")
  held.books.under(each(Method.all)).lots.map(lot => {
    "{run.history.lot_name(security, lot.purchase)} {amounts.shares_text(lot.shares)} {lot.cost}"
  })
}

test "a change of name is no sale, and a later sale names a lot by where it was bought" {
  run = replay_of(renamed)
  expect gains_at(run, 2) == [0, 0, 0] and gains_at(run, 3) == [2000, 1000, 1500]
  expect run.idle_entries.is_empty()
}

test "in a newest-first file, a day's merge comes before the sale above it" {
  same_day = renamed.replace("2022-03-01", "2021-06-01")
  run = replay_of(full_heading + same_day.lines()[1..].reversed().join("\n"))
  expect run.history.is_newest_first and gains_at(run, 3) == [2000, 1000, 1500]
}

test "carried lots take their places among those that are held" {
  run = replay_of(merged)
  expect lots_in(run, run.step(4).before, "BOLT")
    == ["ACME/a 50 1000.00", "2019-07-01 100 5000.00", "ACME/b 50 3000.00"]
  expect gains_at(run, 4) == [4500, 3000, 3500]
}

test "a lot keeps its first security's name wherever it goes, and becomes one again at home" {
  rows = "{the_purchases}2021-06-01,spinoff,ACME,,,,1 for 1,,BOLT,10\n2021-09-01,merge,BOLT,,,,1:4,"
  home = replay_of("{rows},ACME,")
  expect lots_in(home, home.holdings[0], "ACME") == ["a 125 1000.00", "b 125 3000.00"]
  away = replay_of("{rows},NOVA,")
  expect lots_in(away, away.holdings[2], "NOVA") == ["ACME/a 25 100.00", "ACME/b 25 300.00"]
}

test "a lot has only one name in each security" {
  (security, name, is_known) = each(
    ("BOLT", "acme/A", true),
    ("BOLT", "a", false),
    ("ACME", "a", true),
    ("ACME", "ACME/a", false),
  )
  run = replay_of("""
    {the_purchases}2021-06-01,spinoff,ACME,,,,1 for 1,,BOLT,10
    2022-03-01,sell,{security},1,1,,,{name},,
    """)
  expect run.stop == if is_known { none } else { some(:badly_named(:not_held(name))) }
}

test "a merge leaves none of the old security to sell" {
  run = replay_of("""
    {the_purchases}2021-06-01,merge,ACME,,,,1 for 1,,NOVA,
    2022-03-01,sell,ACME,50,2500.00,,,,,
    """)
  expect run.stop == some(:oversold(0)) and run.history.entries[run.last_position()].line == 5
  expect gains_at(run, 2) == [0, 0, 0] and left_of(run, "NOVA") == (200, [4000, 4000, 4000])
}

test "each method carries its own lots into a spin-off" {
  run = replay_of(spun_off)
  expect Method.all.map(method => run.carried[3].lots.under(method).sum(lot => lot.cost))
    == [600, 200, 400]
  expect gains_at(run, 4) == [300, 700, 500]
  expect left_of(run, "ACME") == (100, [2400, 800, 1600])
  expect run.holdings.map(held => held.paid()) == [4000, 0]
}

test "a spun-off security can split, and be sold to the last millionth" {
  run = replay_of(
    full_heading + """
      2019-01-10,buy,ACME,100,1000.02,,,,,
      2020-01-10,buy,ACME,100,3000.02,,,,,
      2021-06-01,spinoff,ACME,,,,0.241917 for 1,,BOLT,25
      2021-09-01,split,BOLT,,,,1.5 for 1,,,
      2022-03-01,sell,BOLT,72.5751,2000.00,,,,,
      """
  )
  expect run.carried[2].shares == 48.3834
  expect Method.all.map(method => run.carried[2].lots.under(method).sum(lot => lot.cost))
    == [1000.02, 1000.02, 1000.01]
  expect gains_at(run, 4) == [999.98, 999.98, 999.99] and left_of(run, "BOLT") == (0, [0, 0, 0])
}

test "a day's second spin-off takes its percent of what the first left" {
  run = replay_of("""
    {the_purchases}2021-06-01,spinoff,ACME,,,,1 for 1,,BOLT,20
    2021-06-01,spinoff,ACME,,,,1 for 2,,NOVA,25
    """)
  expect left_of(run, "ACME") == (200, [2400, 2400, 2400])
  expect left_of(run, "BOLT") == (200, [800, 800, 800])
  expect left_of(run, "NOVA") == (100, [800, 800, 800])
}

test "a spin-off of no shares gives none, and is noted" {
  run = replay_of(early_spinoff)
  expect run.stop is none and run.idle_entries.keys() == [0]
  expect left_of(run, "BOLT") == (0, [0, 0, 0])
    and left_of(run, "ACME") == (200, [4000, 4000, 4000])
}

test "with no shares held, even the cost that rounding left stays where it is" {
  run = replay_of(
    full_heading + """
      2019-01-10,buy,ACME,0.000001,5.00,,,,,
      2020-01-10,split,ACME,,,,1 for 10,,,
      2021-06-01,{each("merge,ACME,,,,1:1,,NOVA,", "spinoff,ACME,,,,1:1,,NOVA,50")}
      """
  )
  expect left_of(run, "ACME") == (0, [5, 5, 5]) and left_of(run, "NOVA") == (0, [0, 0, 0])
}

test "a merge that leaves too many shares to count changes neither security" {
  before = "{the_purchases}2020-02-01,buy,NOVA,9000000000000,1,,,,,\n"
  run = replay_of("{before}2021-06-01,merge,ACME,,,,{each("2000000000", "9000000000000")}:1,,NOVA,")
  expect run.stop == some(:too_many_shares) and run.holdings == replay_of(before).holdings
  expect run.carried.is_empty() and run.step(3).after == run.step(3).before
}

test "the gains and the stop match a plain model's" (plan: Plan) {
  expected = model_of(plan)
  run = replay_of(expected.history)
  expect (run.stop is not none) == expected.has_stopped
  expect run.gains.map(gain => {
    [gain.oldest_first.units, gain.named_lot.units, gain.average_cost.units]
  }) == expected.outcomes.map(outcome => outcome.gains)
}

fn lots_sold(run: Replay, security: Size, draws: [Draw]) -> List<ModelLot> {
  draws.map(draw => ModelLot {
    name: run.history.lot_name(security, draw.lot.purchase),
    purchase: draw.lot.purchase,
    shares: draw.lot.shares.units,
    cost: draw.lot.cost.units,
  })
}

test "each sale uses up the lots that the model's does" (plan: Plan) {
  expected = model_of(plan)
  run = replay_of(expected.history)
  for security, name in run.history.securities {
    run.each_step(security, step => {
      outcome = expected.outcomes[step.position]
      expect name == outcome.security or run.history.entries[step.position].carries_into(security)
      expect lots_sold(run, security, step.draws.oldest_first) == outcome.oldest_sold
      expect lots_sold(run, security, step.draws.named_lot) == outcome.named_sold
    })
  }
}

test "each purchase's cost is either traced to a sale or still held" (plan: Plan) {
  run = replay_of(model_of(plan).history)
  for method in Method.all {
    var found = List.filled(run.gains.size, Money.units(0))
    for security, held in run.holdings {
      for lot in held.books.under(method).lots { found[lot.purchase] += lot.cost }
      run.each_step(security, step => {
        for draw in step.draws.under(method) { found[draw.lot.purchase] += draw.lot.cost }
      })
    }

    for position, entry in run.replayed() {
      expect found[position] == if entry.action is :buy(purchase) { purchase.cost } else { 0 }
    }
  }
}

test "a step finds each purchase's draw, and lists just those that were sold" (plan: Plan) {
  run = replay_of(model_of(plan.first(30)).history)
  for position in 0..=run.last_position() {
    step = run.step(position)
    var sold = List<Size>()
    for purchase in 0..position {
      for method in Method.all {
        draw = step.draws.under(method).first_where(other => other.lot.purchase == purchase)
        expect step.draw(method, purchase) == draw
        if draw is not none { sold.push_unique(purchase) }
      }
    }

    expect step.purchases_sold() == sold
  }
}

test "stepping straight to an entry gives what walking to it does" (plan: Plan) {
  acme_rows = acme.trim_prefix(heading).replace("\n", ",,\n")
  run = replay_of(model_of(plan.first(12)).history.replace(full_heading, full_heading + acme_rows))
  for security in 0..run.holdings.size {
    var last = Holding.new()
    run.each_step(security, step => {
      is_arrival = run.history.entries[step.position].carries_into(security)
      expect is_arrival or run.step(step.position) == step
      last = step.after
    })

    expect last == run.holdings[security]
  }
}
