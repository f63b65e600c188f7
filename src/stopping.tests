import sockets { FakeSignals }

with Signals = FakeSignals.new()

test "after a warning, the report may take any time to write" {
  warning = each(SignalKind.xcpu, SignalKind.usr1, SignalKind.usr2)
  Signals.after(1s, warning)
  stopped = until_stopped(() => {
    expect tasks.sleep(1h) == :canceled
    expect tasks.uncanceled(forever, () => tasks.sleep(1h)) == :woke
    7
  })

  expect stopped == (7, warning)
}

test "a warning that comes as the work ends isn't dropped" {
  stopped = until_stopped(() => {
    Signals.after(0s, :usr1)
    7
  })

  expect stopped == (7, SignalKind.usr1)
}
