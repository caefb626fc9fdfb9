// Finds the run of variants that fills one phrase at the least cost.
//
// This module decides what's allowed, and its caller decides what's preferred. What may come next
// depends only on the beat that has been reached and the pitch that was last heard, so keeping the
// cheapest route to each such pair finds a phrase whenever there is one.

import ./beats { Beats, beat }
import ./scale { Pitch }
import ./variants { Material, Variant }

// `follows` has the pitch that's heard just before the phrase, for each place where it's played.
pub data Goal { beats: Beats, ending: Pitch, follows: List<Pitch> = [] }

// A variant in its place in a phrase, which always starts on a beat. Its last note is held, or in
// the closing figure perhaps cut, so that it lasts for just these beats.
pub data Figure { variant: read Variant, start: Int, beats: Int }

pub fn Figure.middle(self) -> Int { @start + @beats / 2 }
pub fn Figure.end(self) -> Int { @start + @beats }
pub fn Figure.last_note_ticks(self) -> Int { @beats * beat - @variant.last_note().start }

// What a search minimizes: a cost for each figure, and one for each pair of neighbors.
pub trait Costs {
  of_figure(self, figure: Figure) -> Int
  of_join(self, before: Variant, after: Variant) -> Int
}

// The cheapest way found to reach some beat and pitch. It ends with a variant that starts on the
// beat `start`, after the route whose index at that beat is `previous`.
data Route { cost: Int, pitch: Pitch, variant: Size, start: Int, previous: Size? }

// Returns none if no run of variants meets the goal.
pub fn cheapest(material: Material, goal: Goal, costs: any Costs) -> List<Figure>? {
  var routes_to = List.filled(goal.beats + 1, List<Route>())
  for start in 0..goal.beats {
    if start > 0 and routes_to[start].is_empty() { continue }

    for index, variant in material.variants {
      is_inner = can_continue(material, goal, variant, start)
      is_closing = can_close(material, goal, variant, start)
      if not (is_inner or is_closing) { continue }

      route = cheapest_into(material, goal, costs, routes_to[start], index, start) else continue
      if is_inner {
        offer(edit routes_to, route, Figure { variant, start, beats: variant.beats() }, costs)
      }

      if is_closing {
        offer(edit routes_to, route, Figure { variant, start, beats: goal.beats - start }, costs)
      }
    }
  }

  figures_of(material, routes_to)
}

// One note out of several isn't recognizable as the motif, so it can only close a phrase.
fn can_continue(material: Material, goal: Goal, variant: Variant, start: Int) -> Bool {
  shape = variant.recipe.shape
  (shape.first < shape.last or material.motif_size == 1) and start + variant.beats() < goal.beats
}

// The hold has a limit so that one long note never passes for a long phrase.
fn can_close(material: Material, goal: Goal, variant: Variant, start: Int) -> Bool {
  last = variant.last_note()
  beats_left = goal.beats - start
  last.pitch == goal.ending
    and last.start < beats_left * beat
    and beats_left - variant.beats() <= max(material.bar, 4)
}

// Extends the best of the routes that can lead into a variant. The cost leaves out the figure's
// own.
fn cheapest_into(
  material: Material,
  goal: Goal,
  costs: any Costs,
  routes: [Route],
  index: Size,
  start: Int,
) -> Route? {
  variant = material.variants[index]
  opening = Route {
    cost: 0,
    pitch: variant.last_note().pitch,
    variant: index,
    start,
    previous: none,
  }

  if start == 0 {
    can_open = goal.follows.all(pitch => material.limits.allows_leap(pitch, variant.first_pitch()))
    return if can_open { opening } else { none }
  }

  var best: Route? = none
  for previous, route in routes {
    if not material.limits.allows_leap(route.pitch, variant.first_pitch()) { continue }
    cost = route.cost + costs.of_join(material.variants[route.variant], variant)
    if best is some(rival) and rival.cost <= cost { continue }
    best = Route { ..opening, cost, previous }
  }

  best
}

// Keeps a route that ends with this figure, unless a cheaper one reaches the same beat and pitch.
fn offer(edit routes_to: [List<Route>], route: Route, figure: Figure, costs: any Costs) {
  offered = Route { ..route, cost: route.cost + costs.of_figure(figure) }
  edit rivals = routes_to[figure.end()]
  if rivals.find_where(rival => rival.pitch == offered.pitch) is some(at) {
    if offered.cost < rivals[at].cost { rivals[at] = offered }
  } else {
    rivals.push(offered)
  }
}

// Walks back from the last beat, where every route has the same pitch, and so there's at most one.
fn figures_of(material: Material, routes_to: [List<Route>]) -> List<Figure>? {
  var figures = List<Figure>(), end = routes_to.size - 1
  var route = try routes_to[end].first()
  loop {
    figures.push(Figure {
      variant: material.variants[route.variant],
      start: route.start,
      beats: end - route.start,
    })

    previous = route.previous else break
    end = route.start
    route = routes_to[end][previous]
  }

  figures.reverse()
  figures
}
