import ./samples

fn next_search_after(spent: Int, cars: Int) -> Int {
  train = List.filled_by(cars, car => "C{car} 1;").join("")
  var budget = Budget.new(samples.read(samples.station, "on West at 0; {train} engine 1"), 1000)
  budget.charge(:search(spent))
  budget.next_search()
}

test "searches get less and less as the day's steps run out, and in the end none" {
  expect [0, 3999, 4000, 8000, 10_000].map(spent => next_search_after(spent, cars: 1))
    == [1000, 1000, 100, 10, 0]
}

test "a day gets as many steps again for each further 50 cars" {
  expect [50, 51].map(cars => next_search_after(4000, cars)) == [100, 1000]
}
