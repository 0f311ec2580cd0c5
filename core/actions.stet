// Remembers enough of what the user did to tell whether a launch is still their latest action.

// A reading of the compositor's monotonic clock, in any unit. Times are only compared.
pub type Time = u64

// Stands for one launch. The compositor hands it back with the windows that the launch opens.
pub data Launch { number: Int }

// Only the latest action can be current, so there's no table of launches to grow or to expire.
pub type Actions {
  pub readonly latest_time: Time = 0,
  pub readonly launch_count: Int = 0,
  // The launch that the user is waiting for, if they've done nothing since.
  pub readonly latest_launch: Launch? = none,
}
  claim if @latest_launch is some(launch) { launch.number <= @launch_count }

// Tells whether a launch has been made, and is no longer the user's latest action.
pub spec fn Actions.is_over(self, launch: Launch) -> Bool {
  launch.number <= @launch_count and @latest_launch != launch
}

pub fn Actions.new() -> Actions { Actions {} }

// Starts as if the user had acted at `time`, after every launch up to `last_launch`.
pub fn Actions.new_after(last_launch: Launch?, time: Time) -> Actions {
  Actions { latest_time: time, launch_count: last_launch?.number else 0 }
}

// Records an action that isn't a launch. It ends the latest launch whatever its time says, since
// wrongly refusing a window costs a click, and wrongly focusing one can cost a password.
pub fn Actions.act(edit self, time: Time) {
  @latest_time = max(@latest_time, time)
  @latest_launch = none
}

// Records a launch, which may be reported late. If the user has acted since `time`, it's over from
// the start. An action at exactly that time is taken to be the one that caused it.
pub fn Actions.launch(edit self, time: Time) -> Launch {
  @launch_count += 1
  launch = Launch { number: @launch_count }
  if time >= @latest_time { (@latest_time, @latest_launch) = (time, launch) }
  launch
}

// Tells whether a request names a launch, and that launch is the user's latest action.
pub fn Actions.is_latest_launch(self, launch: Launch?) -> Bool {
  launch is some(named) and @latest_launch == named
}
