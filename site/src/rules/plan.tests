import ./fixtures { fork }

test "a plan reads back as it was written" {
  expect json.try_decode<Plan>(json.encode(fork())) == fork()
}

test "a plan that breaks a rule isn't read" {
  (good, bad) = each(
    (`"dam":1,`, `"dam":2,`),
    (`"id":1,"dam"`, `"id":0,"dam"`),
    (`"start":24`, `"start":165`),
    (`"flows_to":3`, `"flows_to":0`),
    (`"travel":6`, `"travel":0`),
    (`"percent_full":50`, `"percent_full":101`),
  )
  expect json.try_decode<Plan>(json.encode(fork()).replace(good, bad)) is none
}
