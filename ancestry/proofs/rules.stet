// Why the rules follow from the store being sound.

part of rules

proof fn step_leads_down(store: Store, heights: Heights, trail: [EntryId], i: Int) {
  require is_sound(store),
    leads_down(view(store).nodes, heights),
    is_trail(store, trail),
    1 <= i < trail.size

  spec from = Int(trail[i - 1])
  spec to = Int(trail[i])

  claim if are_in_one_generation(store, trail[i - 1], trail[i]) {
    heights.of[to] == heights.of[from]
  } else {
    heights.of[to] < heights.of[from]
  }

  nodes = view(store).nodes
  if are_in_one_generation(store, trail[i - 1], trail[i]) {
    generation_is_level(nodes, heights, u32(from), u32(to))
  }
}

proof fn trail_leads_down(store: Store, heights: Heights, trail: [EntryId], start: Int, end: Int) {
  require is_sound(store), leads_down(view(store).nodes, heights), is_trail(store, trail)
  require 0 <= start < end < trail.size
  decreases end

  spec drop = heights.of[Int(trail[start])] - heights.of[Int(trail[end])]

  claim drop > 0 or (drop == 0 and are_in_one_generation(store, trail[start], trail[end]))

  step_leads_down(store, heights, trail, end)
  if end - 1 > start { trail_leads_down(store, heights, trail, start, end - 1) }
}

spec fn never_returns(store: Store, trail: [EntryId], i: Int) -> Bool {
  require 0 <= i < trail.size

  (if trail[trail.size - 1] == trail[0] { are_in_one_generation(store, trail[0], trail[i]) })
    and if store.find(trail[i]) is some(read)
        and read.kind is :read
        and read.origin is some(origin) {
          not are_in_one_generation(store, trail[0], origin)
        }
}

proof fn step_never_returns(store: Store, heights: Heights, trail: [EntryId], i: Int) {
  require is_sound(store), leads_down(view(store).nodes, heights), is_trail(store, trail)
  require 0 <= i < trail.size, trail.size >= 2
  claim never_returns(store, trail, i)

  nodes = view(store).nodes
  last = trail.size - 1
  trail_leads_down(store, heights, trail, 0, last)
  if i > 0 { trail_leads_down(store, heights, trail, 0, i) }
  if i < last { trail_leads_down(store, heights, trail, i, last) }
  prove is_above_its_links(nodes, heights.of, u32(trail[i]))
  origin = nodes[Int(trail[i])].origin
  if nodes[origin].shares_generation(nodes[Int(trail[0])]) {
    generation_is_level(nodes, heights, origin, u32(trail[0]))
  }
}

proof fn trail_never_returns(store: Store, trail: [EntryId]) {
  require is_sound(store), is_trail(store, trail), trail.size >= 2
  claim every i in 0..trail.size {
    never_returns(store, trail, i) and has_its_links(view(store).nodes, u32(trail[i]))
  }

  nodes = view(store).nodes
  prove every heights: Heights {
    if leads_down(nodes, heights) {
      every i in 0..trail.size { never_returns(store, trail, i) }
    }
  } by {
    prove every i in 0..trail.size { never_returns(store, trail, i) } by {
      step_never_returns(store, heights, trail, i)
    }
  }
}
