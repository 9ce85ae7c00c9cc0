import ./run_helpers { Move, steps_of, take_step }

test "a journal that's saved and read back gives the same run" (
  number: FieldNumber,
  moves: List<Move>,
) {
  var played = Run(number), kept = Journal { field: number }
  for step in steps_of(moves) {
    take_step(edit played, step)
    if step is :give(order) { kept.entries.push(Entry { hour: played.hour(), order }) }
  }

  kept.hour = played.hour()
  expect json.decode<Journal>(json.encode(kept)).replay() == played
}

// The page's tests save their runs through Journal, so they wouldn't notice if the format changed.
test "each order is read in the form that browsers already have saved" {
  (text, order): (Str, Order) = each(
    (`{"set_valve":["auk",15]}`, Order.set_valve(:auk, 15)),
    (`{"set_locked":["brant",true]}`, Order.set_locked(:brant, true)),
    (`"apply_advice"`, Order.apply_advice),
    (`{"start_test":"curlew"}`, Order.start_test(:curlew)),
    (`"stop_test"`, Order.stop_test),
    (`{"auto_valves":true}`, Order.auto_valves(true)),
    (`{"auto_tests":true}`, Order.auto_tests(true)),
    (`{"set_suspected":["gannet","gas",true]}`, Order.set_suspected(:gannet, :gas, true)),
    (`{"set_queued":["eider",true]}`, Order.set_queued(:eider, true)),
    (`{"set_steps":true}`, Order.set_steps(true)),
  )

  saved = `{"field":21,"hour":5,"entries":[{"hour":4,"order":` + text + `}]}`
  expect json.decode<Journal>(saved)
    == Journal { field: 21, hour: 5, entries: [Entry { hour: 4, order }] }
}

test "a saved run may leave out its orders and its hour" {
  expect json.decode<Journal>(`{"field":3}`) == Journal { field: 3, entries: [], hour: 0 }
}
