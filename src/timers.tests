type Few = Int where 0 <= it < 6

test "the timers match a plain list of each one's latest setting" (
  settings: List<(Few, Few?)>,
  now: Few,
) {
  var timers = Timers.new(), times: List<Int?> = List.filled(6, none)
  for (ticket, time) in settings {
    timers.set(ticket, time)
    times[ticket] = time
    expect timers.next_time() == times.filter_map(setting => setting).min()
    expect timers.due(now)
      == [0, 1, 2, 3, 4, 5].filter(other => times[other] is some(due) and due <= now)
  }
}
