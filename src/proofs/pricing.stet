// Why the estimates follow from the loads.
part of study

proof fn no_unsure_fits_without_offers(study: Study, loads: Loads, at: Int, bought: Combination) {
  require bought.is_empty(), study.is_shared_out(loads, at, bought)
  claim loads.unsure_that_fits == 0

  prove every id, offer in study.offers {
    min(study.bytes_shared_by(:offer(id), at, bought), offer.capacity - loads.carried[id]) == 0
  } by {
    received_is_covered(study, loads.moves, at, id, bought)
  }

  prove loads.unsure >= 0
}

proof fn steering_relieves_interval(
  study: Study,
  relieved: Loads,
  plain: Loads,
  at: Int,
  bought: Combination,
) {
  require study.is_shared_out(relieved, at, bought)
  require Study { ..study, steerable: [] }.is_shared_out(plain, at, bought)
  claim relieved.left_over() + relieved.steered == plain.left_over()
  claim plain.is_overfull or not relieved.is_overfull

  (unsteered, moves) = (Study { ..study, steerable: [] }, relieved.moves)
  nothing_moves_unless_named(unsteered, plain.moves, at, bought)
  prove every id in 0..study.offers.size {
    shed(plain.moves, id) == 0 and received(plain.moves, id) == 0
  }

  prove fits_room(moves, study.room(at, bought))
  prove every id, carried in relieved.carried { carried == plain.carried[id] + received(moves, id) }
  receipts_add_up(moves, study.offers.size)
  prove received_by_first(moves, study.offers.size) == relieved.steered

  if not plain.is_overfull {
    unbought_offers_get_nothing(study, at, bought)
    prove not unsteered.may_overfill(at, bought, plain.moves)
    prove every spare in study.room(at, bought) { spare >= 0 }
    prove moves.first() is none
    prove not study.may_overfill(at, bought, moves)
  }
}

proof fn parts_are_peak_traffic(
  study: Study,
  parts: [i128],
  busy: [Size],
  bought: Combination,
  month: [Loads],
) {
  require parts.size == study.offers.size + other_part_count
  require every at in busy {
    at < month.size
      and study.is_shared_out(month[at], at, bought)
      and month[at].carried.size == study.offers.size
  }

  require every part, bytes in parts { bytes == busy.sum(at => month[at].exact_parts()[part]) }
  require parts.sum() == busy.sum(at => month[at].exact_parts().sum())
  claim study.is_peak_traffic(parts, busy, bought, month)

  prove every at in busy {
    at < study.intervals.size and month[at].exact_parts().sum() == study.intervals[at].total
  }

  prove every id, offer in study.offers {
    every at in busy {
      month[at].exact_parts()[id]
        == min(offer.capacity, study.bytes_won_by(:offer(id), at, bought))
          + received(month[at].moves, id)
    }
  }
}
