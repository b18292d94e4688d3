import sim

test "a change that's stopped doesn't keep its address's next one from having a turn" {
  sim.allow_panics(1)
  with Turns = Lobby<Datagram>() {
    tasks.isolated(() => {
      _turn = OpenTurn { address: "a", kind: :change, began: Clock.monotonic() }
      panic("memory is short")
    }) catch tasks.StopReport(_) {}

    expect Turns.finish(address: "a", kind: :change) called
  }
}
