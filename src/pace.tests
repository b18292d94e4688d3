// The server is busy for `before` and then `after` hundredths of a second, and a tablet sends
// between the two. Each of its next `quick` datagrams is read at once.
data Search { before: u8, after: u8, quick: u8 }

test "a tablet that keeps within the rate loses nothing, however late it's read" (
  searches: [Search; 12],
) {
  rate: PerSecond = each(1, 2, 7, 100)
  var pacer = Pacer(rate), now = Clock.monotonic(), sent = List<MonotonicTime>()
  for search in searches {
    for i in 0..=search.quick {
      (before, after) = if i == 0 {
        (Int(search.before) * 10ms, Int(search.after) * 10ms)
      } else {
        (0s, 0s)
      }

      now += before
      if sent.size >= rate { now = max(now, sent[sent.size - rate] + 1s) }
      sent.push(now)

      now += after
      pacer.fall_behind(before + after)
      _ = pacer.admits("flood", now)
      expect pacer.admits("tablet", now)
      pacer.catch_up()
    }
  }
}

test "a flood gets no more than its rate, however late it's read" (searches: [Search; 12]) {
  rate: PerSecond = each(1, 2, 100)
  began = Clock.monotonic()
  var pacer = Pacer(rate), now = began, admitted = 0
  for search in searches {
    now += (Int(search.before) + search.after) * 10ms
    pacer.fall_behind(Int(search.after) * 10ms)
    while pacer.admits("flood", now) {
      admitted += 1
      expect admitted <= rate + (now - began) * rate / 1s
    }

    pacer.catch_up()
  }
}

test "a quiet address can't save up more than a second's worth, and is forgotten" {
  var pacer = Pacer(100), now = Clock.monotonic()
  for address in ["a", "a", "b"] {
    expect List.filled_by(110, _ => pacer.admits(address, now)).count(admitted => admitted) == 100
    expect pacer.even_at.size == 1
    pacer.fall_behind(1s)
    pacer.catch_up()
    now += 1h
  }
}
