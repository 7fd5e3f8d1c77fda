import ./samples { routes_of }

test "the first imp to arrive sets the score, even if its route is the longer one" {
  expect score(routes_of(900, 1200)) == 120
  expect score(routes_of(504, 1200)) == 100
}

test "an imp that arrives on the stroke of dawn is too late" {
  expect score(routes_of(1800, 3600)) == 360
  expect score(routes_of(1800, 3599)) == 359
}

test "a drawing can't use up more night than there is" {
  expect score(routes_of(2000, 5000)) == 360 and first_arrival(routes_of(2000, 5000)) == 400
}

expect [0, 59, 60, 360].map(clock_time) == ["12:00 am", "12:59 am", "1:00 am", "6:00 am"]
expect [725, 785, 1439].map(clock_time) == ["12:05 pm", "1:05 pm", "11:59 pm"]
expect [1440, 1445].map(clock_time) == ["12:00 am +1 day", "12:05 am +1 day"]
expect [2879, 2880].map(clock_time) == ["11:59 pm +1 day", "12:00 am +2 days"]
