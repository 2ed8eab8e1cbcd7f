// Where carried starts come from. Ticking a season's box picks the latest earlier season that has a
// confirmed game. That's saved as its source, and stands for as long as the box stays ticked.
part of state

// The season that this one takes its starts from, or none if its box isn't ticked. Earlier builds
// saved no source, and always took the season just before, even if nobody had played in it.
fn Season.source(self, number: Int) -> Int? {
  if not @limits.carries_starts { return none }
  @carries_from else number - 1
}

fn State.latest_played_before(self, number: Int) -> Int? {
  claim if result is some(latest) {
    @is_latest_played(latest, number)
  } else {
    every earlier: Int { not (1 <= earlier < number and @was_played(earlier)) }
  }

  for earlier in reverse 1..number {
    invariant every between: Int { not (earlier < between < number and @was_played(between)) }

    if @has_starts(earlier) { return earlier }
  }

  none
}

// The source that a season would have if it were saved ticked now. It needn't have opened yet.
fn State.source_if_ticked(self, number: Int) -> Int? {
  claim if @saved_season(number)?.limits.carries_starts == true { result == @saved_source(number) }

  if @seasons.get(number)?.source(number) is some(source) { return source }
  @latest_played_before(number)
}

fn State.has_starts(self, season: Int) -> Bool {
  claim result == @was_played(season)

  @starts.count_under(season) > 0
}

// ## What's saved

// Returns what to save as `carries_from`, or refuses limits that can't carry those starts.
pub fn State.choose_source(self, _viewer: Viewer, number: Int, limits: Limits) -> Int? {
  if not limits.carries_starts { return none }
  if number <= 1 {
    fail calls.invalid("The first season has no starts to carry over.")
  }

  // With nothing to carry, the source is the first season, since that's empty too. A ticked season
  // is never saved without one, which would pass for an earlier build's.
  source = @source_if_ticked(number) else 1
  if not @carried_starts_would_fit(number, source, limits) {
    fail calls.invalid(
      "Someone's carried start would be outside those limits. Widen them to fit it."
    )
  }

  source
}

// A carried start stops counting once a game has moved it.
fn State.carried_starts_would_fit(self, season: Int, source: Int, limits: Limits) -> Bool {
  claim result == every id: Text {
    if @saved_start(season, id) is none and @saved_start(source, id) is some(start) {
      limits.shortest <= start <= limits.longest
    }
  }

  prove every key: (Int, Text) { @starts.row(key)?.start == @saved_start(key.0, key.1) }
  @starts.all()
    .under(source)
    .to_list()
    .all(((key, carried)) => limits.allow(carried.start) or @starts.has((season, key.1)))
}

// ## What the screens say

// The board names the season that starts came from, if any did.
pub fn State.source_name(self, viewer: Viewer, number: Int) -> Text? {
  @name_if_played(try @season(viewer, number).source(number))
}

// The landlord's form names the one that they would come from, if there are any to carry.
pub fn State.source_name_if_ticked(self, _viewer: Viewer, number: Int) -> Text? {
  @name_if_played(try @source_if_ticked(number))
}

fn State.name_if_played(self, number: Int) -> Text? {
  if @has_starts(number) { @seasons.get(number)?.name } else { none }
}
