// A run's texts, lists and records. They never change and are shared by all of its scripts, so a
// register only has to hold a small, plain reference.

import ./values { Value }

// Equal texts have the same id, so comparing or hashing one never reads its bytes.
pub type TextId = distinct u32

// The `size` cells of the heap that begin at `start`.
pub data Span { start: u32, size: u32 }

// A record's values are the cells that begin at `start`. Its shape is the list of their names,
// which is stored once for all the records that have it.
pub data Record { start: u32, shape: u32 }

// What a register or a cell holds. Only a register can hold a placeholder, which stands for a value
// that depends on an answer that hasn't come.
pub type Word =
  | placeholder
  | nothing
  | bool(Bool)
  | int(Int)
  | text(TextId)
  | list(Span)
  | record(Record)

pub type Heap { cells: List<Word>, texts: Set<Text>, shapes: Set<List<TextId>> }

pub fn Heap.new() -> Heap { Heap { cells: [], texts: Set(), shapes: Set() } }

pub fn Heap.intern(edit self, text: Str) -> TextId {
  if @texts.position(text) is some(known) { return TextId(u32(known)) }
  @texts.add(text)
  TextId(u32(@texts.size - 1))
}

pub fn Heap.text(self, id: TextId) -> Str { @texts.key_at(Int(id)) }

pub fn Heap.store(edit self, value: Value) -> Word {
  match value {
    :nothing => :nothing
    :bool(truth) => :bool(truth)
    :int(number) => :int(number)
    :text(text) => :text(@intern(text))
    :list(items) => {
      start = @allocate(items.size)
      for at, item in items { @cells[Int(start) + at] = @store(item) }
      :list(Span { start, size: u32(items.size) })
    }
    :record(fields) => {
      start = @allocate(fields.size)
      for at, (_, field) in fields { @cells[Int(start) + at] = @store(field) }
      :record(Record { start, shape: @shape_of(fields) })
    }
  }
}

// Reserves cells that are side by side, before anything that's nested in them is stored.
fn Heap.allocate(edit self, count: Size) -> u32 {
  end = u32.of(@cells.size + count) else panic("a run holds fewer than 2^32 items and fields")
  @cells.grow_by(count, :nothing)
  end - u32(count)
}

fn Heap.shape_of(edit self, fields: [(Text, Value)]) -> u32 {
  names = fields.map(((name, _)) => @intern(name))
  if @shapes.position(names) is some(known) { return u32(known) }
  @shapes.put(names)
  u32(@shapes.size - 1)
}

// allow(may-not-terminate): a word only refers to cells that `store` made for the parts of one Value.
pub fn Heap.load(self, word: Word) -> Value {
  match word {
    :placeholder => panic("a placeholder never leaves the registers")
    :nothing => :nothing
    :bool(truth) => :bool(truth)
    :int(number) => :int(number)
    :text(id) => :text(@text(id))
    :list(list) => :list(List.filled_by(list.size, at => @load(@item(list, at))))
    :record(record) => {
      var fields = List<(Text, Value)>()
      for at, name in @shapes.key_at(record.shape) {
        fields.push((@text(name), @load(@cells[Int(record.start) + at])))
      }

      :record(fields)
    }
  }
}

pub fn Span.without_first(self) -> Span {
  require @size > 0

  Span { start: @start + 1, size: @size - 1 }
}

pub fn Heap.item(self, list: Span, at: Int) -> Word {
  require 0 <= at < list.size

  @cells[Int(list.start) + at]
}

// Returns `nothing` if the record has no such field.
pub fn Heap.field(self, record: Record, name: TextId) -> Word {
  at = @shapes.key_at(record.shape).find(name) else return :nothing
  @cells[Int(record.start) + at]
}
