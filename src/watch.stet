// Decides, from one look at the report's file after another, which builds to show.
import ./repeats
import ./report { Build }

pub const settling_time = 200ms

// The complete builds that are worth keeping. Before the first rebuild, all three are the same.
pub data History {
  first: Frozen<Build>,
  previous: Frozen<Build>,
  latest: Frozen<Build>,
  count: Int,
}

// What the last look found. A report can be valid JSON while it's being overwritten in place, so
// it's read only once it has held still.
type Look = nothing | fresh(Frozen<List<u8>>, since: MonotonicTime) | settled(Frozen<List<u8>>)

pub type Watch {
  pub readonly history: History? = none,
  // Why the file isn't the build on the screen.
  pub readonly trouble: Text? = none,
  last_look: Look = :nothing,
}
  // Once a complete report has settled, it's the one that's shown.
  claim if @last_look is :settled(contents) { @shows_if_complete(contents.value) }

pub spec fn Watch.shows_if_complete(self, contents: [u8]) -> Bool {
  if report.parse(contents) returns build {
    @history is some(kept) and repeats.stands_for(kept.latest, build)
  }
}

// This is kept apart from `last_saw`, so that a slip there can't change the claims too.
pub spec fn Watch.remembers(self, contents: [u8]) -> Bool {
  match @last_look {
    :nothing => false
    :fresh(seen, _) | :settled(seen) => seen.value == contents
  }
}

// Whether every look has found these contents, since one that was at least 200 ms before `now`.
pub spec fn Watch.has_held_still(self, contents: [u8], now: MonotonicTime) -> Bool {
  @remembers(contents) and if @last_look is :fresh(_, since) { now - since >= 200ms }
}

pub fn Watch.new() -> Watch { Watch {} }

fn Watch.last_saw(self, contents: [u8]) -> Bool {
  @last_look is :fresh(seen, _) | :settled(seen) and seen.value == contents
}

// Takes what the file holds now, and returns whether that's a new build.
pub fn Watch.see(edit self, take contents: List<u8>, now: MonotonicTime) -> Bool {
  // Only a report that has held still and is complete changes the builds.
  claim result or @history == old @history
  claim if result {
    (old self).has_held_still(old contents, now) and report.parse(old contents) returns _
  }

  // And such a report is always shown.
  claim @remembers(old contents)
  claim if (old self).has_held_still(old contents, now) { @shows_if_complete(old contents) }

  // The wait starts at the first look that finds it, and later ones neither shorten nor restart it.
  claim if not (old self).remembers(old contents) {
    @last_look is :fresh(_, since) and since == now
  }

  claim if (old self).remembers(old contents) and not (old self).has_held_still(old contents, now) {
    @last_look == old @last_look
  }

  // The build that it replaces becomes the one before, and the first is never forgotten.
  claim if result and old @history is some(was) {
    @history is some(kept) and kept.previous == was.latest and kept.first == was.first
  }

  if not @last_saw(contents) {
    @last_look = :fresh(Frozen.of(contents), now)
    return false
  }

  // Two looks can come at almost the same time, if the first was late.
  :fresh(_, since) = @last_look else return false
  if now - since < settling_time { return false }

  build = report.parse(contents) catch problem {
    @trouble = problem.message()
    @last_look = :settled(Frozen.of(contents))
    return false
  }

  is_new = record(edit @history, build)
  @trouble = none
  @last_look = :settled(Frozen.of(contents))
  is_new
}

// Takes the reason why the file couldn't be read.
pub fn Watch.miss(edit self, reason: Str) {
  claim @history == old @history and @last_look is :nothing

  @last_look = :nothing
  @trouble = reason
}

// A rebuild that changed nothing isn't recorded, since it would wipe out the last explanation.
fn record(edit history: History?, take build: Build) -> Bool {
  latest = Frozen.of(build)
  if history is some(kept) {
    if repeats.is_repeat(kept.latest, latest) { return false }
    history = History { ..kept, previous: kept.latest, latest, count: kept.count + 1 }
  } else {
    history = History { first: latest, previous: latest, latest, count: 1 }
  }

  true
}
