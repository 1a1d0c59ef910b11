// Doubly linked lists of an arena's records. The links of many lists are kept together, so a list
// allocates nothing of its own, and a record leaves one in constant time.

import ./arena { Slot }
import ./counting { has_no_repeats }

// The head of one list, which its owner keeps.
pub type Chain<T> {
  first: Slot<T>? = none,
  pub readonly size: u32 = 0,
  pub readonly order: ProofOnly<List<Slot<T>>> = proof_only([]),  // Its records, oldest first.
}

// Each list is a ring, so the first record's `previous` is the last.
type Links<T> { previous: Slot<T>, next: Slot<T> }

// The links of a set of lists. A record can be in only one of them at a time.
pub type Chains<T> { links: List<Links<T>> }

pub fn Chain.new() -> Chain<T> {
  claim result.order.is_empty()
  claim every chains: Chains<T> { chains.has_list(result) }

  Chain {}
}

pub fn Chain.head(self) -> Slot<T>? { @first }

pub fn Chains.new() -> Chains<T> { Chains { links: [] } }

// Puts a record, which mustn't be in any of these lists, at the end of one.
pub fn Chains.add(edit self, edit chain: Chain<T>, slot: Slot<T>) {
  claim chain.order == old chain.order + [slot]
  claim if (old self).has_list(old chain) and not (old chain.order).has(slot) {
    @has_list(chain) and @keeps_lists_apart_from(old self, chain.order)
  }

  alone = Links { previous: slot, next: slot }
  @links.grow_to(Int(slot) + 1, alone)
  if chain.first is some(first) {
    last = @links[u32(first)].previous
    @links[u32(slot)] = Links { previous: last, next: first }
    @links[u32(last)].next = slot
    @links[u32(first)].previous = slot
  } else {
    @links[u32(slot)] = alone
    chain.first = slot
  }

  chain.size += 1
  chain.order = proof_only(chain.order + [slot])
}

// Takes a record out of the list that it's in.
pub fn Chains.remove(edit self, edit chain: Chain<T>, slot: Slot<T>) {
  claim if (old self).has_list(old chain) and (old chain.order).has(slot) {
    @has_list(chain)
      and @keeps_lists_apart_from(old self, old chain.order)
      and every other: Slot<T> {
        chain.order.has(other) == (other != slot and (old chain.order).has(other))
      }
  }

  Links { previous, next } = @links[u32(slot)]
  @links[u32(previous)].next = next
  @links[u32(next)].previous = previous
  chain.size -= 1
  chain.order = proof_only(
    if chain.order.find(slot) is some(at) { chain.order.without(at) } else { chain.order }
  )
  if chain.first == slot {
    chain.first = if chain.size == 0 { none } else { next }
  }
}

// Iterates over a list's records, oldest first.
pub fn Chains.items(self, chain: Chain<T>) -> Items<T> {
  claim if @has_list(chain) { result.remaining() == chain.order }

  proof if @has_list(chain) and chain.size > 0 { follows_order(self, chain, 0) }
  Items { links: @links, rest: chain }
}

pub type Items<T> { links: [Links<T>], rest: Chain<T> }

pub Items<T> is Iterator {
  fn next(edit self) -> Slot<T>? {
    claim if result is some(slot) {
      (old self).remaining() == [slot] + @remaining()
    } else {
      (old self).remaining().is_empty()
    }

    slot = try @rest.first
    @rest.size -= 1
    @rest.first = if @rest.size == 0 { none } else { @links[u32(slot)].next }
    slot
  }
}

// The claims of this module and its users are written in these terms, which are never compiled.

// Whether a head and these links make a ring of just the records in the head's `order`.
pub spec fn Chains.has_list(self, chain: Chain<T>) -> Bool {
  opaque

  claim if result {
    chain.size == chain.order.size
      and chain.head() == chain.order.first()
      and has_no_repeats(chain.order)
  }

  order = chain.order
  chain.size == order.size
    and chain.first == order.first()
    and has_no_repeats(order)
    and (every slot in order { u32(slot) < @links.size })
    and (every i in 1..order.size { @are_joined(order[i - 1], order[i]) })
    and (order.is_empty() or @are_joined(order[order.size - 1], order[0]))
}

spec fn Chains.are_joined(self, a: Slot<T>, b: Slot<T>) -> Bool {
  @links.get(u32(a))?.next == b and @links.get(u32(b))?.previous == a
}

// Whether each list that has none of these records is still whole.
pub spec fn Chains.keeps_lists_apart_from(self, before: Chains<T>, touched: [Slot<T>]) -> Bool {
  every other: Chain<T> {
    if before.has_list(other) and every slot in other.order { not touched.has(slot) } {
      @has_list(other)
    }
  }
}

pub spec fn Items.remaining(self) -> [Slot<T>] {
  if @rest.first is some(slot) { followed(@links, slot, @rest.size) } else { [] }
}

spec fn followed<T>(links: [Links<T>], slot: Slot<T>, count: Int) -> [Slot<T>] {
  if count <= 0 { return [] }
  [slot] + if links.get(u32(slot)) is some(at) { followed(links, at.next, count - 1) } else { [] }
}

proof fn follows_order<T>(chains: Chains<T>, chain: Chain<T>, from: Int) {
  require chains.has_list(chain), 0 <= from < chain.order.size
  decreases chain.order.size - from
  claim followed(chains.links, chain.order[from], chain.order.size - from) == chain.order[from..]

  if from + 1 < chain.order.size { follows_order(chains, chain, from + 1) }
}
