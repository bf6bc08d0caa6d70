// How much is left of the hour that a base has for each return.
import icons { Icon }

const minutes_allowed = 60

pub view Hour(started: Moment) {
  var now = Clock.now()
  live left = minutes_allowed - max(0, (@now - started).ms() / 60_000)

  task tick {
    loop {
      await sleep(10s)
      @now = Clock.now()
    }
  }

  <span class="badge hour" class.warning={@left <= 10} role="timer">
    <Icon name={icons.timer}/>
    if @left > 0 { "{@left} min left" } else { "The hour is up" }
  </span>
}
