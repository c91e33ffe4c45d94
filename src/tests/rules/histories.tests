// All the commands together, beside the model in models/history.tests.
import server/scenarios
import ../../main { scene }
import ../helpers
import ../models/history { History, Shape, Steps }

fn follow_history(shape: Shape, steps: Steps, doomed: [u8]) {
  scene(() => {
    var model = History.start(shape)
    for step in steps { model.follow(step) }
    for wedding in history.Wedding.all { model.expect_true_report(wedding, doomed) }
  })
}

test "through any history, every photo restores, and the report's promise is kept" (
  shape: Shape,
  steps: Steps,
  doomed: List<u8>,
) with scenarios {
  set_time_limit(300s)
  follow_history(shape, steps, doomed)
}

test "with an extra drive and plenty of room, every repair in a history succeeds" (
  steps: Steps,
  doomed: List<u8>,
) with scenarios {
  set_time_limit(300s)
  shape = Shape { data: each(2, 3), parity: 2, has_extra_drive: true, capacities: [none; 7] }
  follow_history(shape, steps, doomed)
}

test "a spare adds no margin until a repair has taken it back" with scenarios {
  shape = Shape { data: 2, parity: 2, has_extra_drive: true, capacities: [none; 7] }
  (first, second) = (each(u8(0), 1, 2, 3, 4), each(u8(0), 1, 2, 3, 4))
  follow_history(shape, [:retire(first), :mend, :wipe(second), :put_in_service(first)], [])
}

test "a volume of empty photos loses margin like any other" with scenarios {
  shape = Shape { data: 2, parity: 2, has_extra_drive: true, capacities: [none; 7] }
  follow_history(shape, [:seal, :add(:kim, 0), :seal, :retire(1)], [])
}
