// How long a film takes to play.

const usual_frames_per_second = 20

// How long a frame lasts at a speed of 1 percent. Divide it by any other speed.
const slowest_frame_seconds = 100 / usual_frames_per_second

// A percentage of the usual pace.
pub type Speed = Int where it >= 1, "must be at least 1"

// The extra seconds that the finished note stays up. No speed changes them.
pub type Linger = Int where 0 <= it <= 3600, "must be from 0 to 3600"

pub fn frame_time(speed: Speed) -> Duration { 1s * slowest_frame_seconds / speed }

// Whether this many frames are over within this many seconds. It has its own numbers, so that a
// slip in the constants above can't change the claims too.
pub spec fn are_over_by(frames: Int, speed: Int, seconds: Int) -> Bool {
  frames * 100 <= seconds * 20 * speed
}

// The time that the frames take, rounded up. This doesn't add up their `frame_time`, which is only
// exact to a microsecond.
pub fn seconds_for(frames: Size, speed: Speed) -> Int {
  claim are_over_by(frames, speed, result) and not are_over_by(frames, speed, result - 1)

  (slowest_frame_seconds * frames).ceil_div(speed)
}

// The most frames that there's time for.
pub fn frames_in(seconds: Size, speed: Speed) -> Int {
  claim are_over_by(result, speed, seconds) and not are_over_by(result + 1, speed, seconds)

  seconds * speed / slowest_frame_seconds
}

expect frames_in(3, 100) == 60 and frames_in(3, 1) == 0 and frames_in(2, 99) == 39
expect frame_time(100) == 50ms and frame_time(200) == 25ms

test seconds_for {
  20, 100                 => 1
  21, 100                 => 2
  21, 1                   => 105
  14, 70                  => 1
  15, 70                  => 2
  12_000, Int.max_value() => 1
}
