const seconds_allowed = 60

// It starts when it's drawn and stops when it goes, so one job's clock can't file the next.
pub view Countdown(on.finish) {
  var seconds_left = seconds_allowed

  task count_down {
    // A hidden tab's sleeps run late, so this reads the clock, and doesn't count them.
    start = Clock.monotonic()
    while @seconds_left > 0 {
      await sleep(1s - Duration.from_ms((Clock.monotonic() - start).ms() % 1000))
      @seconds_left = max(0, seconds_allowed - (Clock.monotonic() - start).ms() / 1000)
    }

    on.finish()
  }

  <span role="timer" class.red={@seconds_left <= 10}>
    "{@seconds_left.with_noun("second", "seconds")} left"
  </span>
}
