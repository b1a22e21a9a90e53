// Which bird's sheet is open.
import ./count { Count }

// A bird's id changes with its first call, so this keeps one of its calls instead, and the sheet is
// for whichever bird has that call. That takes the sheet along through a merge, and back again if
// the merge is undone.
pub helper inspection(count: Count) {
  pub var call: Int? = none

  pub fn open(bird: Int) { @call = bird }

  pub fn close() { @call = none }

  task close_if_deleted {
    run while @call is some(id) and not count.calls.has(id)

    close()
  }

  live first_call = if @call is some(id) { count.bird_of(id) } else { none }
  live birds_now = count.first_calls().size
  var birds_before = 0

  // A corrected time can turn the kept call into a repeat, and the sheet would then leave its bird
  // if that call were split off or removed. So the new first call is kept in its place.
  //
  // This watches the count and isn't told by the form, since Undo, Redo and other tabs change times
  // too. The only other ways for the first call to change are a merge and a split, or taking one
  // back, and each of those changes the number of birds.
  task follow_corrected_time {
    restart on @first_call, @birds_now

    is_merge_or_split = @birds_now != @birds_before
    @birds_before = @birds_now
    if not is_merge_or_split { @call = @first_call }
  }
}
