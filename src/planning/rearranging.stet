// Improves on the planner's first choice of dates, by changing some to make room for others.
part of planner

// Finding room can take exponential time, and the warnings plan again for every date. So the quick
// search, `fit_in`, stops after trying this many dates, which are shared out among the studies that
// it's made for.
const max_tries = 100

// If that finds nothing, and no more studies than this have dates to choose from, `in_some_order`
// searches in full. Otherwise the planner gives up.
const max_for_full_search = 6

// Adds each study that has no date, if there's a way to rearrange the others that makes room for
// it.
fn Planner.with_more_studies(
  self,
  take first_choice: List<Choice>,
  dates: [List<Choice>],
  turns: [Int],
) -> List<Choice> {
  proved require @are_options(dates) and @is_sound(first_choice)
  proved require every at in turns { @off_loop.has(at) }
  claim @is_sound(result)

  var chosen = first_choice
  left_out = turns.filter(
    at => not chosen.any(it => it.study == at) and @has_days_for(at, chosen, dates, turns)
  )
  for at in left_out {
    invariant @is_sound(chosen)

    if @with_room_for(at, chosen, dates, left_out.size) is some(found) { chosen = found }
  }

  chosen
}

// Whether the study could be done along with those that are chosen, if sessions never overlapped.
// That's quick to tell, and saves searching where a chain of spoilers is simply too long.
fn Planner.has_days_for(
  self,
  extra: Int,
  chosen: [Choice],
  dates: [List<Choice>],
  turns: [Int],
) -> Bool {
  var earliest = List<Choice>()
  for at in turns {
    if at != extra and not chosen.any(it => it.study == at) { continue }
    to_follow = earliest.filter(other => @spoils[at][other.study])
    date = dates[at].first_where(it => to_follow.all(other => other.day < it.day)) else return false
    earliest.push(date)
  }

  true
}

// Puts each study back on a date that was offered, if that costs no study its date, and takes none
// off its own offered dates.
fn Planner.back_to_offers(self, take rearranged: List<Choice>, turns: [Int]) -> List<Choice> {
  proved require @is_sound(rearranged)
  proved require every at in turns { @off_loop.has(at) }
  claim @is_sound(result)

  var chosen = rearranged
  strayed = turns.filter(
    at => chosen.any(it => it.study == at and not it.is_offered)
      and @dates[at].any(it => it.is_offered)
  )
  for at in strayed {
    invariant @is_sound(chosen)

    var keeps_to_offer = List.filled(@dates.size, false)
    for choice in chosen {
      keeps_to_offer[choice.study] = choice.is_offered or choice.study == at
    }

    allowed = @dates.map(all => all.filter(it => it.is_offered or not keeps_to_offer[it.study]))
    if @with_room_for(at, chosen, allowed, strayed.size) is some(found) { chosen = found }
  }

  chosen
}

// Rearranging can free an earlier date for another study. None leaves an offered date for one that
// isn't.
fn Planner.brought_forward(self, take rearranged: List<Choice>) -> List<Choice> {
  proved require @is_sound(rearranged)
  claim @is_sound(result)

  var chosen = rearranged
  loop {
    invariant @is_sound(chosen)

    earlier = chosen.filter_map(own => @earlier_date(own, chosen)).first() else return chosen
    chosen = @with_date(chosen, earlier)
  }
}

fn Planner.earlier_date(self, own: Choice, chosen: [Choice]) -> Choice? {
  @dates[own.study].first_where(
    date => date.starts < own.starts
      and (date.is_offered or not own.is_offered)
      and not chosen.any(other => @ousts(date, other))
  )
}

// Gives the study one of these dates, and leaves each of the chosen studies with one. The quick
// search goes first, since it leaves most dates as they are.
fn Planner.with_room_for(
  self,
  at: Int,
  chosen: [Choice],
  dates: [List<Choice>],
  searches: Int,
) -> List<Choice>? {
  proved require @are_options(dates) and @is_sound(chosen) and @off_loop.has(at)
  claim if result is some(found) { @is_sound(found) }

  var tries_left = max_tries.ceil_div(searches)
  if @fit_in([at], chosen, [], dates, edit tries_left) is some(found) { return found }
  if @off_loop.count(it => not dates[it].is_empty()) > max_for_full_search { return none }
  @in_some_order(@off_loop.filter(it => it == at or chosen.any(own => own.study == it)), [], dates)
}

// Tries the waiting studies in every order, and gives each its earliest date that can follow those
// before it. That misses no way to do them all. Taken in the order of any such way, each gets a
// date that's no later than it has there, so the next one's date can still follow.
// allow(may-not-terminate): each level dates one of at most `max_for_full_search` studies.
fn Planner.in_some_order(
  self,
  waiting: [Int],
  chosen: [Choice],
  dates: [List<Choice>],
) -> List<Choice>? {
  proved require @are_options(dates) and @is_sound(chosen)
  proved require every at in waiting { @off_loop.has(at) }
  claim if result is some(found) { @is_sound(found) }

  if waiting.is_empty() { return chosen }
  for at in waiting {
    too_early = dates[at].partition_point(
      date => chosen.last() is some(last) and date.starts < last.ends + @rest
    )
    earliest = try dates[at][too_early..].first_where(date => @goes_with_all(date, chosen))
    found = @in_some_order(waiting.filter(it => it != at), @with_date(chosen, earliest), dates)
    if found is not none { return found }
  }

  none
}

// Gives each waiting study a date. It may take one that doesn't go with others, and those studies
// then wait in turn. A date in `pinned` is never taken away again, so the search can't go round in
// circles.
// allow(may-not-terminate): each level uses up one of at most `max_tries`.
fn Planner.fit_in(
  self,
  waiting: [Int],
  chosen: [Choice],
  pinned: [Choice],
  dates: [List<Choice>],
  edit tries_left: Int,
) -> List<Choice>? {
  proved require @are_options(dates) and @is_sound(chosen)
  proved require every at in waiting { @off_loop.has(at) }
  claim if result is some(found) { @is_sound(found) }

  // The study with the fewest dates left goes first, and starts with those that oust the fewest.
  at = waiting.min_by(it => dates[it].count(date => @goes_with_all(date, pinned)))
    else return chosen
  options = dates[at]
    .filter(date => @goes_with_all(date, pinned))
    .map(date => (date, chosen.count(other => @ousts(date, other))))
    .sorted_by(((_, count)) => count)
  for (date, _) in options {
    if tries_left <= 0 { return none }
    tries_left -= 1
    ousted = chosen.filter(other => @ousts(date, other)).map(other => other.study)
    next = @with_date(chosen, date)
    found = @fit_in(
      ousted + waiting.filter(it => it != at),
      next,
      pinned + [date],
      dates,
      edit tries_left,
    )
    if found is not none { return found }
  }

  none
}

fn Planner.ousts(self, date: Choice, other: Choice) -> Bool {
  other.study != date.study and not @go_together(date, other)
}

// The date replaces its study's own, and any that it doesn't go with.
fn Planner.with_date(self, chosen: [Choice], date: Choice) -> List<Choice> {
  proved require @is_sound(chosen)
  proved require is_possible(date, @studies, @arranged) and @off_loop.has(date.study)
  claim @is_sound(result)

  var kept = chosen.filter(other => other.study != date.study and @go_together(date, other))
  kept.push(date)
  kept
}
