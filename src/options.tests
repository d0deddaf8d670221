fn options_for(capacities: Capacities, batch: RunSize? = none) -> Options {
  Options {
    files: [],
    nodes: NodeList { capacities },
    key: [],
    header: false,
    batch,
    crash: [],
    cut_off: [],
  }
}

test "the default batch is a tick's reading, even if a node is too small for that" {
  expect options_for([9000, 9000]).run_size(10_000) == 50
  expect options_for([20_000, 200]).run_size(10_000) == 50
  expect options_for([20_000, 2]).run_size(10_000) == 50
  expect options_for([9000, 9000], batch: 700).run_size(10_000) == 700
}

test "the default batch is halved until the input fits, with as few nodes as could hold it" {
  expect options_for([5050, 5050]).run_size(10_000) == 50
  expect options_for([5049, 5050]).run_size(10_000) == 25
  expect options_for([5001, 5001]).run_size(10_000) == 1
  expect options_for([10_000, 2]).run_size(10_000) == 1

  // The second crash leaves too little room whatever the batch, so it makes no difference.
  crash: List<Outage> = [
    Outage { node: 2, from: 60, until: none },
    Outage { node: 1, from: 9000, until: none },
  ]
  expect Options { ..options_for([5010, 5010, 9000]), crash }.run_size(10_000) == 8
}

test "capacities and outages print as they're written" {
  expect NodeList.read("4,25,1") is some(list) and "{list}" == "4,25,1"
  written = each("2@60", "0@0..1")
  expect Outage.read(written) is some(outage) and "{outage}" == written
}

test "malformed capacities and outages are refused" {
  for text in ["", "4,", "4,,5", "-4", "4.5", "99999999999999999999"] {
    expect NodeList.read(text) is none
  }

  for text in ["", "2", "@6", "2@", "2@6..", "2@6..5", "2@-6", "2@6..7..8"] {
    expect Outage.read(text) is none
  }
}
