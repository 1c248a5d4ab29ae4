// A run's texts, lists and records. They never change and are shared by all of its scripts, so a
// register only has to hold a small, plain reference.

part drafts

import parallel
import ./index { prefetch_lead }
import ./texts { TextId, Texts }
import ./values { Value }
import ./words { Cells, Packed, Word, bits_of, unpackable }

const guess_count = 16

// A list is a cell with its size, and then its items. A record is a cell with the number of its
// shape, and then its values. A shape is a list of names, which is stored once for all the records
// that have it.
pub type Heap {
  cells: Cells = Cells.new(),
  pub readonly texts: Texts = Texts.new(),
  shapes: Set<List<TextId>> = Set(),
  // The shapes of some recent records, since those of a batch tend to be alike.
  guesses: [u32; guess_count] = [0; guess_count],
}
  claim every method { @keeps_texts(old self) }

// Whether each text has kept its id.
pub spec fn Heap.keeps_texts(self, before: Heap) -> Bool {
  before.texts.all.is_prefix_of(@texts.all)
}

pub fn Heap.new() -> Heap { Heap {} }

pub fn Heap.intern(edit self, text: Str) -> TextId { @texts.intern(text) }

// Whether a word is that of a value. It doesn't look inside a list or a record.
pub spec fn Heap.is_word_of(self, word: Word, value: Value) -> Bool {
  match value {
    :nothing => word == words.nothing
    :bool(truth) => word == words.bool(truth)
    :int(number) => word == words.int(number)
    :text(text) => word.tag is :text and @texts.all.get(word.bits) == text
    :list(_) => word.tag is :list
    :record(_) => word.tag is :record
  }
}

pub inline fn Heap.store(edit self, value: Value) -> Word {
  claim @is_word_of(result, value)

  match value {
    :nothing => words.nothing
    :bool(truth) => words.bool(truth)
    :int(number) => words.int(number)
    :text(text) => Word { tag: :text, bits: @texts.intern(text) }
    :list(items) => Word { tag: :list, bits: @store_list(items) }
    :record(fields) => Word { tag: :record, bits: @store_record(fields) }
  }
}

fn Heap.store_list(edit self, items: [Value]) -> Size {
  list = @allocate(items.size, header: items.size)
  for at, item in items { @cells.set(list + 1 + at, @store(item)) }
  list
}

fn Heap.store_record(edit self, fields: [(Text, Value)]) -> Size {
  record = @allocate(fields.size, header: @shape_of(fields))
  for at, (_, field) in fields { @cells.set(record + 1 + at, @store(field)) }
  record
}

pub fn Heap.list_of(edit self, size: Size, item: fn(Int) -> Word) -> Word {
  list = @allocate(size, header: size)
  for at in 0..size { @cells.set(list + 1 + at, item(at)) }
  Word { tag: :list, bits: list }
}

// Reserves cells that are side by side, before anything that's nested in them is stored.
inline fn Heap.allocate(edit self, count: Size, header: Int) -> Size {
  @cells.reserve(1 + count)
  address = @cells.grow_by(1 + count)
  @cells.set(address, words.int(header))
  address
}

inline fn Heap.shape_of(edit self, fields: [(Text, Value)]) -> u32 {
  slot = guess_slot(fields)
  if not @has_shape(fields, @guesses[slot]) {
    @guesses[slot] = @shape_named(fields.map(((name, _)) => @texts.intern(name)))
  }

  @guesses[slot]
}

inline fn guess_slot(fields: [(Text, Value)]) -> Int {
  (fields.size * 5 + (fields.last()?.0.size else 0)) % guess_count
}

inline fn Heap.has_shape(self, fields: [(Text, Value)], shape: u32) -> Bool {
  if shape >= @shapes.size { return false }
  names = @shapes.key_at(shape)
  names.size == fields.size and names.size.all_below(at => @texts.is_equal(names[at], fields[at].0))
}

pub fn Heap.shape_named(edit self, take names: List<TextId>) -> u32 {
  if @shapes.position(names) is some(known) { return u32(known) }
  @shapes.put(names)
  u32(@shapes.size - 1)
}

// allow(may-not-terminate): a word only refers to cells that `store` made for the parts of one Value.
pub fn Heap.load(self, word: Word) -> Value {
  match word.tag {
    :placeholder => panic("a placeholder or a marker has no value to load")
    :nothing => :nothing
    :bool => :bool(word.bits != 0)
    :int => :int(word.bits)
    :text => :text(@texts.get(word.bits))
    :list => :list(@load_items(word.bits))
    :record => {
      var fields = List<(Text, Value)>()
      for at, name in @shapes.key_at(@shape(word.bits)) {
        fields.push((@texts.get(name), @load(@part(word.bits, at))))
      }

      :record(fields)
    }
  }
}

fn Heap.load_items(self, list: Int) -> List<Value> {
  List.filled_by(@size_of(list), at => @load(@part(list, at)))
}

pub inline fn Heap.size_of(self, list: Int) -> Int { @cells.get_count(list) }

pub inline fn Heap.shape(self, record: Int) -> Int { @cells.get_count(record) }

pub fn Heap.names(self, shape: Int) -> [TextId] { @shapes.key_at(shape) }

// Returns an item of the list at that address, or a value of the record.
pub inline fn Heap.part(self, address: Int, at: Int) -> Word { @cells.get(address + 1 + at) }

pub inline fn Heap.packed_size(self, list: Int) -> Packed { @cells.get_packed(list) }

pub inline fn Heap.packed_part(self, address: Int, at: Int) -> Packed {
  @cells.get_packed(address + 1 + at)
}

// Returns `nothing` if the record has no such field.
pub fn Heap.field(self, record: Int, name: TextId) -> Word {
  at = @shapes.key_at(@shape(record)).find(name) else return words.nothing
  @part(record, at)
}

// The first cell of the records of one shape, and how far past it they have some field. That's 0 if
// they don't have it. A new hint matches no record, since every header can be packed.
pub data FieldHint { header: Packed = unpackable, offset: u32 = 0 }

const packed_nothing = words.nothing.pack()

// The same as `field`, with a hint that's only ever used for this name.
pub inline fn Heap.hinted_field(self, record: Int, name: TextId, edit known: FieldHint) -> Packed {
  @cells.prefetch_after(record)
  header = @cells.get_packed(record)
  if header != known.header {
    at = @shapes.key_at(bits_of(header)).find_where(other => other == name) else -1
    known = FieldHint { header, offset: u32(at + 1) }
  }

  if known.offset == 0 { packed_nothing } else { @cells.get_packed(record + known.offset) }
}
