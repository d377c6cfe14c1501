// Picks the best chains out of a parse forest, without listing the rest.
//
// This is Knuth's generalization of Dijkstra's algorithm. Partial chains are settled from the
// cheapest up, and each goal keeps only its first few, since the best chains can't need any others.
import ./forest { Forest, GoalId, Way }
import ./grammar { Chain, Grammar, Look, Production, ProductionId }

// For each offset, returns up to `limit` different chains that print the line from there on. Those
// with more fixed text come first, and then those with fewer steps. Of the chains that differ only
// in their route through a loop of `Grammar.loops`, just the shortest is returned. Chains whose
// productions look the same are one chain, and so are those that differ only in `varied_text`.
//
// Fixed text only counts after `boundary`, which is 0 or the offset of a boundary in every chain.
//
// After those come the next chains that have a `favored` production, until `limit` of the list have
// one. The productions that lead to a favored one must only pass a message on.
pub fn best_chains(
  grammar: Grammar,
  line: Str,
  offsets: [Size],
  limit: Int,
  boundary: Size = 0,
  favored: Set<ProductionId> = Set(),
  max_plain_ways: Int = forest.max_plain_ways,
) -> List<List<Chain>> {
  var parsed = forest.parse(grammar, line, offsets, max_plain_ways)
  for edit way in parsed.ways {
    if parsed.goals[way.goal].from < boundary { way.blank_bytes = 0 }
  }

  var search = Search.new(grammar, parsed, limit)
  search.favor(parsed, favored)
  search.run(grammar)
  if not search.favored_loops.is_empty() { search.shorten_routes(grammar) }
  parsed.roots.map(root => search.settled[root].map(found => search.chain_of(found.tree)))
}

// A partial chain, without the values of its blanks. Equal trees have the same id, so a chain that
// can cut the line in several ways is only counted once.
type Tree = empty | chosen(ProductionId, TreeId) | pair(TreeId, TreeId)
type TreeId = index of Search.trees

type Cost { blank_bytes: Int, steps: Int }

// A tree that meets a goal. Its `outline` leaves out the steps that stay in a loop and any
// varied text, and has one production in place of all those that look like it. A goal keeps
// one tree for each outline.
//
// A way must turn different outlines into different outlines. Otherwise the few that a goal keeps
// could count as one further up, and a chain that they crowded out would be lost.
type Found { tree: TreeId, outline: TreeId, cost: Cost, is_favored: Bool = false }
type Candidate { goal: GoalId, found: Found }

fn is_cheaper(a: Candidate, b: Candidate) -> Bool {
  (a.found.cost.blank_bytes, a.found.cost.steps, a.found.tree)
    < (b.found.cost.blank_bytes, b.found.cost.steps, b.found.tree)
}

type Search {
  limit: Int,
  users: SideTable<GoalId, List<Way>>,  // the ways that need each goal
  loops: SideTable<GoalId, Int?>,
  varied_text: SideTable<ProductionId, Bool>,
  is_in_varied_text: SideTable<GoalId, Bool>,
  settled: SideTable<GoalId, List<Found>>,
  favored: Set<ProductionId> = Set(),
  favored_loops: Set<Int> = Set(),  // the loops that have a favored production in them
  only: Set<TreeId>? = none,        // the outlines that may be kept
  queue: Heap<Candidate> = Heap(),
  trees: List<Tree> = [],
  tree_ids: Map<Tree, TreeId> = Map(),
  first_by_look: Map<Look, ProductionId> = Map(),
  lookalikes: Map<ProductionId, ProductionId> = Map(),
}

fn Search.new(grammar: Grammar, parsed: Forest, limit: Int) -> Search {
  var users = SideTable<GoalId, List<Way>>.filled(parsed.goals, [])
  for way in parsed.ways {
    users[way.rest].push(way)
    if way.first is :meet(first) and first != way.rest { users[first].push(way) }
  }

  rule_loops = grammar.loops()
  loops = SideTable<GoalId, Int?>.filled_by(parsed.goals, goal => {
    if goal.part is :rule(rule) { rule_loops[rule] } else { none }
  })

  varied_text = grammar.varied_text()
  is_in_varied_text = SideTable<GoalId, Bool>.filled_by(parsed.goals, goal => {
    goal.part is :rest(production, _) | :spelled(production) and varied_text[production]
  })

  settled = SideTable<GoalId, List<Found>>.filled(parsed.goals, [])
  Search { limit, users, loops, varied_text, is_in_varied_text, settled }
}

fn Search.favor(edit self, parsed: Forest, favored: Set<ProductionId>) {
  @favored = favored
  for way in parsed.ways {
    if @is_favored(way) and @loops[way.goal] is some(number) and @loops[way.rest] == number {
      _ = @favored_loops.add(number)
    }
  }
}

fn Search.is_favored(self, way: Way) -> Bool { way.first is :choose(id) and @favored.has(id) }

fn Search.run(edit self, grammar: Grammar) {
  empty = @id_of(:empty)
  nothing = Found { tree: empty, outline: empty, cost: Cost { blank_bytes: 0, steps: 0 } }
  @queue.push(Candidate { goal: forest.done, found: nothing }, is_cheaper)
  while @queue.pop(is_cheaper) is some(Candidate { goal, found }) {
    if not @has_room(goal, found) { continue }
    @settled[goal].push(found)
    for index in 0..@users[goal].size { @extend(grammar, @users[goal][index], goal, found) }
  }
}

// A chain that's favored for its route through a loop may have a shorter one, which ends in
// productions that look the same, and was crowded out there. So this searches again, for just the
// outlines that were kept, and with room for them all.
fn Search.shorten_routes(edit self, grammar: Grammar) {
  var kept = Set<TreeId>()
  for edit all in @settled.items {
    for found in all { _ = kept.add(found.outline) }
    all.clear()
  }

  @only = kept
  @limit = Int.max_value()
  @run(grammar)
}

fn Search.has_room(self, goal: GoalId, found: Found) -> Bool {
  not @is_full(goal, found.is_favored)
    and (@only is not some(outlines) or outlines.has(found.outline))
    and @settled[goal].all(other => other.outline != found.outline)
}

// In a favored loop, it's the route that decides whether a tree is favored. Such a goal keeps every
// outline, or one that was crowded out could come back by a longer route.
fn Search.is_full(self, goal: GoalId, for_favored: Bool) -> Bool {
  if @loops[goal] is some(number) and @favored_loops.has(number) { return false }
  kept = if for_favored {
    @settled[goal].count(found => found.is_favored)
  } else {
    @settled[goal].size
  }

  kept >= @limit
}

// Offers whatever a way can make of `found`, which has just met one of the goals that it needs.
fn Search.extend(edit self, grammar: Grammar, way: Way, met: GoalId, found: Found) {
  is_favored = found.is_favored or @is_favored(way)
  if @is_full(way.goal, is_favored) { return }
  match way.first {
    :choose(id) => {
      production = grammar.productions[id]
      steps = found.cost.steps + if production.step is none { 0 } else { 1 }
      stays_in_loop = production.passed_rule() is not none
        and @loops[met] is not none
        and @loops[met] == @loops[way.goal]

      is_unseen = production.step is none and production.passed_rule() is not none
      tree = @id_of(:chosen(id, found.tree))
      lookalike = @lookalike(id, production)
      outline = if stays_in_loop or is_unseen or @varied_text[id] {
        found.outline
      } else if lookalike == id and found.outline == found.tree {
        tree
      } else {
        @id_of(:chosen(lookalike, found.outline))
      }

      @offer(way, Found { tree, outline, cost: Cost { ..found.cost, steps }, is_favored })
    }
    :fill_blank => @offer(way, found)
    :meet(first) => {
      if met == first {
        for rest in copy @settled[way.rest] { @offer(way, @pair(way.goal, found, rest)) }
      }

      if met == way.rest {
        for left in copy @settled[first] { @offer(way, @pair(way.goal, left, found)) }
      }
    }
  }
}

// The first production that was seen with this one's look.
fn Search.lookalike(edit self, id: ProductionId, production: Production) -> ProductionId {
  if @lookalikes.get(id) is some(known) { return known }
  first = @first_by_look.get_or_insert(production.look(), id)
  @lookalikes[id] = first
  first
}

fn Search.pair(edit self, goal: GoalId, left: Found, right: Found) -> Found {
  blank_bytes = left.cost.blank_bytes + right.cost.blank_bytes
  cost = Cost { blank_bytes, steps: left.cost.steps + right.cost.steps }

  // A tail with no head has only text on its left.
  if @trees[left.tree] is :empty { return Found { ..right, cost } }
  tree = @id_of(:pair(left.tree, right.tree))
  is_own_outline = left.outline == left.tree and right.outline == right.tree
  outline = if @is_in_varied_text[goal] {
    @joined(left.outline, right.outline)
  } else if is_own_outline {
    tree
  } else {
    @id_of(:pair(left.outline, right.outline))
  }

  Found { tree, outline, cost }
}

// The outline of varied text is a list of the errors that are printed in it, however they're
// grouped.
fn Search.joined(edit self, left: TreeId, right: TreeId) -> TreeId {
  if @trees[left] is :empty { return right }
  match @trees[right] {
    :empty => left
    :chosen(_, _) => @id_of(:pair(left, right))
    :pair(before, last) => @id_of(:pair(@joined(left, before), last))
  }
}

fn Search.offer(edit self, way: Way, take found: Found) {
  found.cost.blank_bytes += way.blank_bytes
  if @has_room(way.goal, found) { @queue.push(Candidate { goal: way.goal, found }, is_cheaper) }
}

fn Search.id_of(edit self, tree: Tree) -> TreeId {
  if @tree_ids.get(tree) is some(id) { return id }
  id = TreeId(@trees.size)
  @trees.push(tree)
  @tree_ids[tree] = id
  id
}

fn Search.chain_of(self, root: TreeId) -> Chain {
  var chain = Chain()
  var pending: List<TreeId> = [root]
  while pending.pop() is some(id) {
    match @trees[id] {
      :empty => {}
      :chosen(production, rest) => {
        chain.push(production)
        pending.push(rest)
      }
      :pair(left, right) => pending.extend([right, left])
    }
  }

  chain
}
