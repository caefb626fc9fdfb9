// Finds a cheap run of variants that fills one phrase.
//
// This module decides what's allowed, and its caller decides what's preferred. What may come next
// depends only on the beat that has been reached, the pitch that was last heard, and whether
// anything is new yet. So keeping the cheapest route to each such state finds a phrase whenever
// there is one. That's the cheapest phrase if a join's cost depends only on the pitches that meet.
// Where it depends on the recipe before too, a dearer route that would have joined better is lost.
// A join only adds to the dislike, so the rest of the cost is always the least that it can be.

import ./backing { Backing, Clashes }
import ./beats { Beats, beat }
import ./note { Note }
import ./scale { Pitch }
import ./variants { Material, Variant }

// `follows` has the pitch that's heard just before the phrase, for each place where it's played.
// If `unlike` has notes, the phrase mustn't sound the same as they do. If it has a backing, it
// has to fit the strong beats of that.
pub data Goal {
  beats: Beats,
  ending: Pitch,
  follows: List<Pitch> = [],
  unlike: [Note] = [],
  backing: read Backing? = none,
}

// A variant in its place in a phrase, which always starts on a beat. Its last note is held, or in
// the closing figure perhaps cut, so that it lasts for just these beats.
pub data Figure { variant: read Variant, start: Int, beats: Int }

pub fn Figure.middle(self) -> Int { @start + @beats / 2 }
pub fn Figure.end(self) -> Int { @start + @beats }
pub fn Figure.last_note_ticks(self) -> Int { @beats * beat - @variant.last_note().start }

pub fn Figure.ticks_of(self, note_number: Size) -> Int {
  is_last = note_number == @variant.notes.size - 1
  if is_last { @last_note_ticks() } else { @variant.notes[note_number].ticks }
}

// The ticks of the phrase on which one of the figure's notes starts and stops sounding.
fn Figure.span_of(self, note_number: Size) -> (Int, Int) {
  start = @start * beat + @variant.notes[note_number].start
  (start, start + @ticks_of(note_number))
}

// The clashes of one of the figure's notes, for as long as it sounds here.
pub fn Figure.clashes(self, note_number: Size, backing: Backing) -> Clashes {
  (start, end) = @span_of(note_number)
  backing.clashes(@variant.notes[note_number].pitch, start, end)
}

// The ticks for which the figure plays a chord's wrong third.
pub fn Figure.wrong_ticks(self, backing: Backing) -> Int {
  var total = 0
  for i, mine in @variant.notes {
    (start, end) = @span_of(i)
    total += backing.wrong_ticks(mine.pitch, start, end)
  }

  total
}

// Whether a phrase already has just this figure's pitches and rhythm in this place. Recipes can't
// tell, since different ones may give the same notes.
pub fn Figure.is_heard_in(self, phrase: [Note]) -> Bool {
  from = phrase.partition_point(each => each.start < @start * beat)
  to = phrase.partition_point(each => each.start < @end() * beat)
  to - from == @variant.notes.size
    and phrase[to - 1].end() == @end() * beat
    and every i, mine in @variant.notes {
      phrase[from + i].pitch == mine.pitch and phrase[from + i].start == @start * beat + mine.start
    }
}

// Costs are compared a field at a time, so no amount of a later one outweighs an earlier one.
pub data Cost { misses_opening: Bool = false, wrong_ticks: Int = 0, dislike: Int = 0 }

Cost is Ordered

fn Cost.plus(self, other: Cost) -> Cost {
  Cost {
    misses_opening: @misses_opening or other.misses_opening,
    wrong_ticks: @wrong_ticks + other.wrong_ticks,
    dislike: @dislike + other.dislike,
  }
}

// What a search minimizes: a cost for each figure, a dislike for the way into the first from each
// pitch that the phrase follows, and another for each pair of neighbors.
pub trait Costs {
  of_figure(self, figure: Figure) -> Cost
  of_entry(self, heard: Pitch, opening: Variant) -> Int
  of_join(self, before: Variant, after: Variant) -> Int
}

// The cheapest way found to reach some beat and pitch. It ends with a variant that starts on the
// beat `start`, after the route whose index at that beat is `previous`. It's new if it has already
// departed from the goal's `unlike`.
data Route { cost: Cost, pitch: Pitch, is_new: Bool, variant: Size, start: Int, previous: Size? }

// Returns none if no run of variants meets the goal.
pub fn cheapest(material: Material, goal: Goal, costs: any Costs) -> List<Figure>? {
  claim if result is some(figures) {
    every figure in figures { material.variants.has(figure.variant) }
  }

  var routes_to = List.filled(goal.beats + 1, List<Route>())
  for start in 0..goal.beats {
    for index, variant in material.variants {
      if can_continue(material, goal, variant, start) {
        place(edit routes_to, material, goal, costs, index, Figure {
          variant,
          start,
          beats: variant.beats(),
        })
      }

      if can_close(material, goal, variant, start) {
        place(edit routes_to, material, goal, costs, index, Figure {
          variant,
          start,
          beats: goal.beats - start,
        })
      }
    }
  }

  figures_of(material, routes_to)
}

// One note out of several isn't recognizable as the motif, so it can only close a phrase.
fn can_continue(material: Material, goal: Goal, variant: Variant, start: Int) -> Bool {
  shape = variant.recipe.shape
  (shape.first < shape.last or material.motif_size == 1) and start + variant.beats() < goal.beats
}

// The ending needs a sixteenth to be heard, however short the motif's note is. The hold has a limit
// so that one long note never passes for a long phrase.
fn can_close(material: Material, goal: Goal, variant: Variant, start: Int) -> Bool {
  last = variant.last_note()
  beats_left = goal.beats - start
  last.pitch == goal.ending
    and beats_left * beat - last.start >= beat / 4
    and beats_left - variant.beats() <= max(material.motif_beats, 4)
}

fn fits_strong_beats(goal: Goal, figure: Figure) -> Bool {
  backing = goal.backing else return true
  every i in 0..figure.variant.notes.size { figure.clashes(i, backing).strong == 0 }
}

// Offers each route that ends with this figure, if it fits the chords. `index` is its variant's
// place in the material.
fn place(
  edit routes_to: [List<Route>],
  material: Material,
  goal: Goal,
  costs: any Costs,
  index: Size,
  figure: Figure,
) {
  if not fits_strong_beats(goal, figure) { return }

  alone = Route {
    cost: costs.of_figure(figure),
    pitch: figure.variant.last_note().pitch,
    is_new: not figure.is_heard_in(goal.unlike),
    variant: index,
    start: figure.start,
    previous: none,
  }

  if figure.start > 0 {
    routes_to.edit_two(figure.start, figure.end(), (before, rivals) => {
      offer_joins(edit rivals, before, alone, material, costs)
    })
  } else if entry_cost(material, goal, costs, figure.variant) is some(entry) {
    offer(edit routes_to[figure.end()], Route { ..alone, cost: entry.plus(alone.cost) })
  }
}

// What it costs to open the phrase with a variant, or none if that's too large a leap from any of
// the pitches that the phrase follows.
fn entry_cost(material: Material, goal: Goal, costs: any Costs, opening: Variant) -> Cost? {
  if not goal.follows.all(heard => material.limits.allows_leap(heard, opening.first_pitch())) {
    return none
  }

  Cost { dislike: goal.follows.sum(heard => costs.of_entry(heard, opening)) }
}

// Joins a figure onto each route `before` it that can lead into it, and offers the results. `alone`
// is the route that has only that figure.
fn offer_joins(
  edit rivals: List<Route>,
  before: [Route],
  alone: Route,
  material: Material,
  costs: any Costs,
) {
  variant = material.variants[alone.variant]
  var cheapest_new: Cost? = none
  for previous, route in before {
    if not material.limits.allows_leap(route.pitch, variant.first_pitch()) { continue }
    join = Cost { dislike: costs.of_join(material.variants[route.variant], variant) }
    lead_in = route.cost.plus(join)
    is_new = route.is_new or alone.is_new

    // This only saves time. All of the new routes reach the same state, so `offer` would drop any
    // that isn't the cheapest yet. One that isn't new reaches another state, so it mustn't skip a
    // new one or be skipped for one. There's at most one of those, since it has to sound just like
    // `unlike`.
    if is_new {
      if cheapest_new is some(least) and least <= lead_in { continue }
      cheapest_new = lead_in
    }

    offer(edit rivals, Route { ..alone, cost: lead_in.plus(alone.cost), is_new, previous })
  }
}

// Keeps a route unless a cheaper one reaches the same state.
fn offer(edit rivals: List<Route>, route: Route) {
  if rivals.find_where(rival => rival.pitch == route.pitch and rival.is_new == route.is_new)
      is some(at) {
    if route.cost < rivals[at].cost { rivals[at] = route }
  } else {
    rivals.push(route)
  }
}

// Walks back from the last beat, where every route has the same pitch, and so at most one is new.
fn figures_of(material: Material, routes_to: [List<Route>]) -> List<Figure>? {
  claim if result is some(figures) {
    every figure in figures { material.variants.has(figure.variant) }
  }

  var figures = List<Figure>(), end = routes_to.size - 1
  var route = try routes_to[end].first_where(each => each.is_new)
  loop {
    figures.push(Figure {
      variant: material.variants[route.variant],
      start: route.start,
      beats: end - route.start,
    })

    previous = route.previous else break
    end = route.start
    route = routes_to[end][previous]
  }

  figures.reverse()
  figures
}
