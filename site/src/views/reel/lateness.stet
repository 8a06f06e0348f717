// Times a video's wait for a frame, so that an old picture doesn't pass for the new one.

// With the drift before a stall is noticed, this is under two seconds.
const old_picture_limit = 1500ms

pub helper timer() {
  pub var is_late = false

  action count_down() {
    skip if running

    await sleep(old_picture_limit)
    @is_late = true
  }

  // Asking again while it's already waiting doesn't put the limit off.
  pub fn start() { count_down() }

  // A frame has come. If that isn't yet the one that's wanted, a late video stays late.
  pub fn stop(is_wanted: Bool) {
    count_down.stop()
    if is_wanted { @is_late = false }
  }
}
