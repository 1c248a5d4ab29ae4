// The values that scripts build.
//
// They aren't in the heap, which keeps everything until the run ends. Each is shared by whatever
// holds it, and is freed when the last of those lets go.

import ./bulk { Bulk, Scales }
import ./faults { Fault, mismatch }
import ./heap { Heap }
import ./ropes { Rope }
import ./texts { TextId }
import ./values { Value }
import ./words { Word }

// Any value. While a task is looking ahead, it or any of its parts may be a placeholder.
pub type Item =
  | plain(Word)
  | text(Frozen<Text>)
  | list(Frozen<BuiltList>)
  | record(Frozen<BuiltRecord>)

pub type BuiltList { pub readonly items: Rope<Item>, bulk: Bulk }
  claim @items.size < @bulk.weight <= 1_000_000 and @bulk.depth <= 100

// Its shape is one of the heap's.
pub type BuiltRecord { shape: u32, values: List<Item>, bulk: Bulk }
  claim @values.size < @bulk.weight <= 1_000_000 and @bulk.depth <= 100

// A built value's word only gives its outline.
pub fn Item.word(self) -> Word {
  match self {
    :plain(word) => word
    :text(_) => words.outline(:text)
    :list(list) => words.outline(:list, list.items.size)
    :record(_) => words.outline(:record)
  }
}

pub fn Item.bulk(self, heap: Heap, edit scales: Scales) -> Bulk {
  match self {
    :plain(word) => scales.weigh(word, heap)
    :text(text) => bulk.of_text(text.size)
    :list(list) => list.bulk
    :record(record) => record.bulk
  }
}

// allow(may-not-terminate): each time that this comes back to itself, it's for a part of the item.
pub fn Item.load(self, heap: Heap) -> Value {
  match self {
    :plain(word) => heap.load(word)
    :text(text) => :text(text.value)
    :list(list) => :list(List.filled_by(list.items.size, at => list.items.get(at).load(heap)))
    :record(record) => {
      names = heap.names(record.shape)
      :record(List.filled_by(names.size, at => {
        (heap.texts.get(names[at]), record.values[at].load(heap))
      }))
    }
  }
}

// Returns `nothing` if the record has no such field.
pub fn Item.field(self, name: TextId, heap: Heap) -> Item fails Fault {
  match self {
    :record(record) => {
      at = heap.names(record.shape).find(name) else return :plain(words.nothing)
      record.values[at]
    }
    :plain(word) if word.tag is :record => :plain(heap.field(word.bits, name))
    else => :plain(mismatch(:record, @word()))
  }
}

// This is for a text of either sort.
pub fn Item.contents(self, heap: Heap) -> Str {
  if self is :text(text) { text.value } else { heap.texts.get(@word().bits) }
}

// These two are for a list of either sort.
fn Item.size(self, heap: Heap) -> Int {
  if self is :list(list) { list.items.size } else { heap.size_of(@word().bits) }
}

fn Item.part(self, at: Int, heap: Heap) -> Item {
  if self is :list(list) { list.items.get(at) } else { :plain(heap.part(@word().bits, at)) }
}

fn BuiltList.of(
  size: Int,
  heap: Heap,
  edit scales: Scales,
  item: fn(Int) -> Item,
) -> Frozen<BuiltList> fails Fault {
  claim if succeeds {
    result.items.size == max(size, 0)
      and every at, own in result.items.all { identical(own, item(at)) }
  } else {
    fails :too_large
  }

  var list = BuiltList { items: Rope.new(), bulk: bulk.empty }
  for at in 0..size { list.push(item(at), heap, edit scales) }
  Frozen.of(list)
}

fn BuiltList.push(edit self, take item: Item, heap: Heap, edit scales: Scales) fails Fault {
  claim if succeeds { identical(@items.all, old @items.all + [item]) } else { fails :too_large }

  @bulk = checked(@bulk.with(item.bulk(heap, edit scales)))
  @items.push(item)
}

fn checked(bulk: Bulk) -> Bulk fails Fault {
  if bulk.fits() { bulk } else { fail :too_large }
}

pub fn list_of(items: [Item], heap: Heap, edit scales: Scales) -> Item fails Fault {
  claim if succeeds {
    result is :list(list) and identical(list.items.all, items)
  } else {
    fails :too_large
  }

  :list(BuiltList.of(items.size, heap, edit scales, at => items[at]))
}

pub fn record_of(shape: u32, take values: List<Item>, heap: Heap, edit scales: Scales) -> Item
    fails Fault {
  claim if succeeds {
    result is :record(record) and record.shape == shape and identical(record.values, values)
  } else {
    fails :too_large
  }

  var total = bulk.empty
  for value in values { total = checked(total.with(value.bulk(heap, edit scales))) }
  :record(Frozen.of(BuiltRecord { shape, values, bulk: total }))
}

spec fn begins_as(list: Item, other: Item, count: Int, heap: Heap) -> Bool {
  every at in 0..count { identical(list.part(at, heap), other.part(at, heap)) }
}

pub fn append(take list: Item, take item: Item, heap: Heap, edit scales: Scales) -> Item
    fails Fault {
  claim if succeeds and list.word().tag is :list {
    size = list.size(heap)
    size < 0
      or (result.size(heap) == size + 1
        and begins_as(result, list, size, heap)
        and identical(result.part(size, heap), item))
  }

  if list.word().tag is not :list { return :plain(mismatch(:list, list.word())) }
  var longer = match take list {
    :list(built) => built
    stored => BuiltList.of(stored.size(heap), heap, edit scales, at => stored.part(at, heap))
  }

  longer.edit_value(own => own.push(item, heap, edit scales))
  :list(longer)
}

pub fn first(list: Item, count: Word, heap: Heap, edit scales: Scales) -> Item fails Fault {
  claim if succeeds and list.word().tag is :list and count.tag is :int and list.size(heap) >= 0 {
    size = min(max(count.bits, 0), list.size(heap))
    result.size(heap) == size and begins_as(result, list, size, heap)
  }

  if list.word().tag is not :list { return :plain(mismatch(:list, list.word())) }
  if count.tag is not :int { return :plain(mismatch(:int, count)) }
  if count.bits < list.size(heap) {
    return :list(BuiltList.of(count.bits, heap, edit scales, at => list.part(at, heap)))
  }

  _ = checked(list.bulk(heap, edit scales))
  list
}

pub fn sort(list: Item, name: TextId, heap: Heap, edit scales: Scales) -> Item fails Fault {
  claim if succeeds and result is :list(sorted) and list.size(heap) >= 0 {
    items = sorted.items.all
    items.size == list.size(heap)
      and (every at in 0..items.size {
        any item in items { identical(item, list.part(at, heap)) }
      })
      and every b, later in items {
        every a in 0..b {
          items[a].field(name, heap).word().bits <= later.field(name, heap).word().bits
        }
      }
  }

  if list.word().tag is not :list { return :plain(mismatch(:list, list.word())) }
  var ranked = List<(Int, Item)>()
  for at in 0..list.size(heap) {
    record = list.part(at, heap)
    rank = record.field(name, heap).word()
    if rank.tag is not :int { return :plain(mismatch(:int, rank)) }
    ranked.push((rank.bits, record))
  }

  ranked.sort_by_int(((rank, _)) => rank)
  :list(BuiltList.of(ranked.size, heap, edit scales, at => ranked[at].1))
}

// What a text or an int adds to a join.
spec fn written(part: Item, heap: Heap) -> [u8] {
  match part {
    :text(text) => text.value
    :plain(word) if word.tag is :int => signed_decimal(word.bits)
    else => heap.texts.all.get(part.word().bits) else ""
  }
}

pub fn join(parts: [Item], heap: Heap) -> Item fails Fault {
  spec whole = parts.flat_map(part => written(part, heap))
  claim if parts.all(part => part.word().tag is :int | :text) {
    if whole.size < 1_000_000 {
      succeeds and result is :text(text) and text.value == whole
    } else {
      fails :too_large
    }
  }

  if parts.first_where(part => part.word().tag is not :int | :text) is some(other) {
    return :plain(mismatch(:text_or_int, other.word()))
  }

  var joined = ""
  for done, part in parts {
    invariant joined == parts[..done].flat_map(earlier => written(earlier, heap))

    if part.word().tag is :int {
      joined.add_int(part.word().bits)
    } else {
      // A text from the host may be any size, so this is checked before it's copied too.
      _ = checked(bulk.of_text(part.contents(heap).size))
      joined.add(part.contents(heap))
    }

    _ = checked(bulk.of_text(joined.size))
  }

  :text(Frozen.of(joined))
}
