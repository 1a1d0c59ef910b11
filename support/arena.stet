// Storage for records that come and go while others point to them.
//
// Unlike std's IdMap, it has two kinds of reference. Records link to each other by a Slot, which is
// four bytes and one lookup. Callers outside the package get an Id, which can't outlive its record.

import ./counting { has_no_repeats }

// A record's position, which is reused once the record is removed.
pub type Slot<T> = distinct u32

// Refers to one record, and finds nothing once that's removed. Records are numbered from 1, and no
// number is given out twice.
pub type Id<T> { slot: Slot<T>, pub readonly number: Int }

Id is Equal

Id<T> is Shown {
  fn text(self) -> Text { "{@number}" }
}

type Entry<T: Owned> { number: Int, value: T? }

pub type Arena<T: Owned> {
  entries: List<Entry<T>>,
  vacant: List<Slot<T>>,
  pub readonly last_number: Int,
}
  // A slot is only reused once it's empty, and only by one record.
  claim every slot in @vacant {
    u32(slot) < @entries.size and @entries[u32(slot)].value is none
  }
  claim every j in 0..@vacant.size {
    every i in 0..j { @vacant[i] != @vacant[j] }
  }
  claim @entries.size <= 1 << 32
  // The next number is higher than any that's in use.
  claim @last_number >= 0 and every entry in @entries { 0 < entry.number <= @last_number }

pub fn Arena.new() -> Arena<T> { Arena { entries: [], vacant: [], last_number: 0 } }

pub fn Arena.size(self) -> Int { @entries.size - @vacant.size }

pub fn Arena.add(edit self, take value: T) -> Slot<T> {
  claim (old self).get(result) is none and identical(@get(result), some(value))
  claim @agrees_except(old self, result)

  // No id that was ever given out finds the new record.
  claim @number(result) > old @last_number and @last_number == @number(result)

  @last_number += 1
  entry = Entry<T> { number: @last_number, value }
  if @vacant.pop() is some(slot) {
    @entries[u32(slot)] = entry
    return slot
  }

  @entries.push(entry)
  Slot<T>(u32(@entries.size - 1))
}

pub fn Arena.remove(edit self, slot: Slot<T>) -> T {
  claim identical((old self).get(slot), some(result)) and @get(slot) is none
  claim @agrees_except(old self, slot)

  value = @entries[u32(slot)].value.take() else panic("a record is removed only once")
  @vacant.push(slot)
  value
}

pub inline fn Arena.at(self, slot: Slot<T>) -> edit T {
  @entries[u32(slot)].value else panic("nothing links to a removed record")
}

pub fn Arena.has(self, slot: Slot<T>) -> Bool { @entries[u32(slot)].value is not none }

pub fn Arena.id_of(self, slot: Slot<T>) -> Id<T> { Id { slot, number: @entries[u32(slot)].number } }

// Returns the id that the next record will get, if none is removed first.
pub fn Arena.next_id(self) -> Id<T> {
  Id { slot: @vacant.last() else Slot<T>(u32(@entries.size)), number: @last_number + 1 }
}

// Returns none if the id's record has been removed.
pub fn Arena.find(self, id: Id<T>) -> Slot<T>? {
  entry = try @entries.get(u32(id.slot))
  if entry.number == id.number and entry.value is not none { id.slot } else { none }
}

// The claims of this module and its users are written in these terms, which are never compiled.

// The record in a slot, if there is one.
pub spec fn Arena.get(self, slot: Slot<T>) -> T? {
  if u32(slot) < @entries.size { @entries[u32(slot)].value } else { none }
}

// The number of a slot's latest record. A later record has a higher one.
pub spec fn Arena.number(self, slot: Slot<T>) -> Int {
  claim 0 <= result <= @last_number

  if u32(slot) < @entries.size { @entries[u32(slot)].number } else { 0 }
}

pub spec fn Arena.id_if_alive(self, slot: Slot<T>) -> Id<T>? {
  if @get(slot) is none { none } else { Id { slot, number: @entries[u32(slot)].number } }
}

pub spec fn Arena.is_id_of(self, id: Id<T>, slot: Slot<T>) -> Bool {
  id.slot == slot and id.number == @number(slot)
}

// The slots that have ever been used.
pub spec fn Arena.slots(self) -> [Slot<T>] {
  opaque

  claim has_no_repeats(result)
      and every slot: Slot<T> { @get(slot) is none or result.has(slot) } by {
    prove every slot: Slot<T> { u32(slot) >= result.size or result[u32(slot)] == slot }
  }

  range_list(0, @entries.size).map(i => Slot<T>(u32(i)))
}

pub spec fn Arena.count(self, matches: fn(T) -> Bool) -> Int {
  @entries.count(entry => entry.value is some(value) and matches(value))
}

pub spec fn Arena.agrees_except(self, other: Arena<T>, changed: Slot<T>) -> Bool {
  every slot: Slot<T> {
    slot == changed
      or identical(@get(slot), other.get(slot)) and @number(slot) == other.number(slot)
  }
}
