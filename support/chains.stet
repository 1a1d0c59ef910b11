// Doubly linked lists of an arena's records. The links of many lists are kept together, so a list
// allocates nothing of its own, and a record leaves one in constant time.

import ./arena { Slot }

// The head of one list, which its owner keeps.
pub type Chain<T> { first: Slot<T>? = none, pub readonly size: u32 = 0 }

// Each list is a ring, so the first record's `previous` is the last.
type Links<T> { previous: Slot<T>, next: Slot<T> }

// The links of a set of lists. A record can be in only one of them at a time.
pub type Chains<T> { links: List<Links<T>> }

pub fn Chain.new() -> Chain<T> { Chain {} }

pub fn Chain.head(self) -> Slot<T>? { @first }

pub fn Chains.new() -> Chains<T> { Chains { links: [] } }

// Puts a record, which mustn't be in any of these lists, at the end of one.
pub fn Chains.add(edit self, edit chain: Chain<T>, slot: Slot<T>) {
  alone = Links { previous: slot, next: slot }
  @links.grow_to(Int(slot) + 1, alone)
  if chain.first is some(first) {
    last = @links[u32(first)].previous
    @links[u32(slot)] = Links { previous: last, next: first }
    @links[u32(last)].next = slot
    @links[u32(first)].previous = slot
  } else {
    @links[u32(slot)] = alone
    chain.first = slot
  }

  chain.size += 1
}

// Takes a record out of the list that it's in.
pub fn Chains.remove(edit self, edit chain: Chain<T>, slot: Slot<T>) {
  Links { previous, next } = @links[u32(slot)]
  @links[u32(previous)].next = next
  @links[u32(next)].previous = previous
  chain.size -= 1
  if chain.first == slot {
    chain.first = if chain.size == 0 { none } else { next }
  }
}

// Iterates over a list's records, oldest first.
pub fn Chains.items(self, chain: Chain<T>) -> Items<T> { Items { links: @links, rest: chain } }

pub type Items<T> { links: [Links<T>], rest: Chain<T> }

pub Items<T> is Iterator {
  fn next(edit self) -> Slot<T>? {
    slot = try @rest.first
    @rest.size -= 1
    @rest.first = if @rest.size == 0 { none } else { @links[u32(slot)].next }
    slot
  }
}
