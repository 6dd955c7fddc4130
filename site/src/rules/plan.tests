import ./fixtures { fork }

test "a plan reads back as it was written" {
  expect json.try_decode<Plan>(json.encode(fork())) == fork()
}

test "a file that was saved before ids had a type of their own still opens" {
  dam = `"kind":{"dam":{"capacity":20.00,"percent_full":80,"steady":5}},"inflow":[5],"flows_to":0`
  town = `"kind":{"town":300},"inflow":[0]`
  stretch = `"stretch":{"travel":8,"smoothing":3}`
  saved = [
    `{"first_day":"2027-03-01","river":{"places":[`,
    `{"id":7,"name":"Dam",`,
    dam,
    ",",
    stretch,
    `},{"id":0,"name":"Town",`,
    town,
    ",",
    stretch,
    `}]},"releases":[{"id":1,"dam":7,"start":3,"length":2,"flow":9}]}`,
  ].join("")
  expect json.encode(json.decode<Plan>(saved)) == saved
  expect json.try_decode<Plan>(saved.replace(":7,", ":12,")) is none
}

test "a plan that breaks a rule isn't read" {
  (good, bad) = each(
    (`"dam":2,`, `"dam":0,`),
    (`"id":1,"dam"`, `"id":0,"dam"`),
    (`"start":24`, `"start":165`),
    (`"flows_to":1`, `"flows_to":3`),
    (`"travel":6`, `"travel":0`),
    (`"percent_full":50`, `"percent_full":101`),
  )
  expect json.try_decode<Plan>(json.encode(fork()).replace(good, bad)) is none
}
