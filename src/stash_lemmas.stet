// Facts about sums over a Map, for the proofs in stash.stet.
part of stash

// Readings that all name balls have the same total when they're looked up ball by ball.
proof fn sum_ball_by_ball(balls: Map<Text, Ball>, readings: Map<Text, BallGrams>) {
  require every name, _ in readings { balls.has(name) }
  claim balls.entry_list().sum(ball => (readings.get(ball.key) else 0).units)
    == readings.entry_list().sum(reading => reading.value.units)

  prove every ball in balls.entry_list() {
    (readings.get(ball.key) else 0).units
      == readings.entry_list().sum(it => if it.key == ball.key { it.value.units } else { 0 })
  } by {
    sum_at_key(readings, ball.key, grams => grams.units)
  }

  prove every reading in readings.entry_list() {
    reading.value.units
      == balls.entry_list().sum(it => if it.key == reading.key { reading.value.units } else { 0 })
  } by {
    sum_at_key(balls, reading.key, _ => reading.value.units)
  }

  sum_by_rows_or_columns(
    balls.entry_list(),
    readings.entry_list(),
    (ball, reading) => if ball.key == reading.key { reading.value.units } else { 0 },
    ball => (readings.get(ball.key) else 0).units,
    reading => reading.value.units,
  )
}

proof fn sum_at_key<V>(map: Map<Text, V>, key: Text, amount: fn(V) -> Int) {
  require key.size <= Size.max_items()
  claim map.entry_list().sum(it => if it.key == key { amount(it.value) } else { 0 })
    == if map.get(key) is some(value) { amount(value) } else { 0 }

  map_sum_without(map.entry_list(), key, it => if it.key == key { amount(it.value) } else { 0 })
}
