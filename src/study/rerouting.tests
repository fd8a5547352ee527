test "only a named offer's overflow moves, and only to an offer that's bought" {
  flows = [Flow { slot: 0, block: single(0), bytes: 100 }]
  plain = study_of([(0, single(0)), (1, single(0)), (2, single(0))], flows, [30, 50, 200])
  study = Study { ..plain, steerable: [0] }
  expect study.reroute([0, 1, 2])[0].carried == [30, 50, 20]
  expect study.reroute([0, 2])[0].carried == [30, 0, 70]
  expect study.reroute([1, 2])[0].carried == [0, 50, 0]
}
