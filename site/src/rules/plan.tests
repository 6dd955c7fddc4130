import ./fixtures { fork, limited_to }

test "a plan reads back as it was written" {
  expect json.try_decode<Plan>(json.encode(fork())) == fork()
}

test "a file that was saved before ids had a type of their own still opens" {
  dam = `"kind":{"dam":{"capacity":20.00,"percent_full":80,"steady":5}},"inflow":[5],"flows_to":0`
  town = `"kind":{"town":300},"inflow":[0]`
  stretch = `"stretch":{"travel":8,"smoothing":3}`
  saved = [
    `{"first_day":"2027-03-01","river":{"places":[`,
    `{"id":7,"name":"Dam",`,
    dam,
    ",",
    stretch,
    `},{"id":0,"name":"Town",`,
    town,
    ",",
    stretch,
    `}]},"releases":[{"id":1,"dam":7,"start":3,"length":2,"flow":9}]}`,
  ].join("")
  expect json.encode(json.decode<Plan>(saved)) == saved
  expect json.try_decode<Plan>(saved.replace(":7,", ":12,")) is none
}

test "a plan that breaks a rule isn't read" {
  (good, bad) = each(
    (`"dam":2,`, `"dam":0,`),
    (`"id":1,"dam"`, `"id":0,"dam"`),
    (`"start":24`, `"start":165`),
    (`"flows_to":1`, `"flows_to":3`),
    (`"travel":6`, `"travel":0`),
    (`"percent_full":50`, `"percent_full":101`),
  )
  expect json.try_decode<Plan>(json.encode(fork()).replace(good, bad)) is none
}

test "a limit is read only if it's a whole number from 1 to 9999, and covers the steady outflow" {
  (steady, limit, expected) = each(
    (10, "10", some(limited_to(10))),
    (10, "9999", limited_to(9999)),
    (0, "1", limited_to(1, steady: 0)),
    (10, "9", none),
    (0, "0", none),
    (0, "10000", none),
    (0, "20.5", none),
    (0, `"lots"`, none),
  )
  saved = json.encode(limited_to(150, steady: steady)).replace(`"limit":150`, `"limit":` + limit)
  expect json.try_decode<Plan>(saved) == expected
}
