// The backtracking search behind both mappings and counterexamples. It picks one target for each
// source, so that all the joins agree. After each guess it strikes out the options that some join
// can no longer match, which settles a query with no cycles without any backtracking.
import ./select { Term }

// A step is one look at one option. Running out is a failure, so it can't be mistaken for a "no".
pub type Budget { steps_left: Size }
pub data OutOfSteps {}

pub const default_steps = 1_000_000

pub fn Budget.new(steps: Size) -> Budget { Budget { steps_left: steps } }

pub fn Budget.spend(edit self, steps: Size) {
  if steps > @steps_left { fail OutOfSteps {} }
  @steps_left -= steps
}

// A source, and the key that it has with each target.
pub data Side { source: Size, keys: List<Term> }

fn Side.key(self, picks: [Size]) -> read Term { @keys[picks[@source]] }

// The two sides need equal keys.
pub data Join { left: Side, right: Side }

// The targets that each source may take.
pub type Options = List<List<Size>>

pub spec fn is_among(picks: [Size], options: [List<Size>]) -> Bool {
  picks.size == options.size and every source, pick in picks { options[source].has(pick) }
}

pub spec fn agree(left: Side, right: Side, picks: [Size]) -> Bool {
  left.source < picks.size
    and right.source < picks.size
    and picks[left.source] < left.keys.size
    and picks[right.source] < right.keys.size
    and left.keys[picks[left.source]] == right.keys[picks[right.source]]
}

pub spec fn solves(picks: [Size], options: [List<Size>], joins: [Join]) -> Bool {
  is_among(picks, options) and every join in joins { agree(join.left, join.right, picks) }
}

// Returns a target for each source, or none if there's no way to choose them.
pub fn solve(take options: Options, joins: [Join], edit budget: Budget) -> List<Size>? {
  claim if succeeds and result is none {
    every picks: List<Size> { not solves(picks, old options, joins) }
  }

  every_source = List.filled_by(options.size, source => Size(source))
  if options.any(targets => targets.is_empty()) { return none }
  guess(options, every_source, joins, edit budget)
}

// `changed` lists the sources that have lost options since their joins were last looked at.
fn guess(
  take options: Options,
  take changed: List<Size>,
  joins: [Join],
  edit budget: Budget,
) -> List<Size>? {
  claim if succeeds and result is none {
    every picks: List<Size> { not solves(picks, old options, joins) }
  }

  while propagate(edit options, edit changed, joins, edit budget) {
    invariant every picks: List<Size> {
      if solves(picks, old options, joins) { solves(picks, options, joins) }
    }

    // The first options often work as they are, as when many joins are copies of one another.
    first_picks = options.map(targets => targets[0])
    if joins.all(join => join.left.key(first_picks) == join.right.key(first_picks)) {
      return first_picks
    }

    source = most_constrained(options) else panic("joins with one option on each side agree")
    budget.spend(Size(options.sum(targets => targets.size)))
    target = options[source][0]
    var trial = copy options
    trial[source] = [target]
    if guess(trial, [source], joins, edit budget) is some(picks) { return picks }

    options[source].retain(other => other != target)
    changed.push(source)
  }

  none
}

// Returns the source with the fewest options, of those that still have a choice.
fn most_constrained(options: [List<Size>]) -> Size? {
  source = try options.find_min_by(targets => (targets.size <= 1, targets.size))
  if options[source].size > 1 { source } else { none }
}

// Strikes out options until every one that's left has a match in each of its joins. Returns false
// if that leaves a source with none.
fn propagate(
  edit options: Options,
  edit changed: List<Size>,
  joins: [Join],
  edit budget: Budget,
) -> Bool {
  claim if succeeds {
    every picks: List<Size> {
      if solves(picks, old options, joins) { result and solves(picks, options, joins) }
    }
  }

  while changed.pop() is some(source) {
    invariant every picks: List<Size> {
      if solves(picks, old options, joins) { solves(picks, options, joins) }
    }

    for join in joins {
      if join.left.source == source
          and not strike(edit options, edit changed, join.right, join.left, edit budget) {
        return false
      }

      if join.right.source == source
          and not strike(edit options, edit changed, join.left, join.right, edit budget) {
        return false
      }
    }
  }

  true
}

// Strikes out the options of `side` that match none of `other`'s. Returns whether any are left.
fn strike(
  edit options: Options,
  edit changed: List<Size>,
  side: Side,
  other: Side,
  edit budget: Budget,
) -> Bool {
  claim if succeeds {
    every picks: List<Size> {
      if is_among(picks, old options) and agree(side, other, picks) {
        result and is_among(picks, options)
      }
    }
  }

  count = options[side.source].size
  budget.spend(count + options[other.source].size)
  offered = Set.of(options[other.source].map(target => other.keys[target]))
  options[side.source].retain(target => offered.has(side.keys[target]))
  if options[side.source].size < count { changed.push_unique(side.source) }
  not options[side.source].is_empty()
}
