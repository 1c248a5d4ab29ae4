// A run's texts, lists and records. They never change and are shared by all of its scripts, so a
// register only has to hold a small, plain reference.

import hint
import ./texts { TextId, Texts }
import ./values { Value }
import ./words { Cells, Word }

const guess_count = 16

// A list is a cell with its size, and then its items. A record is a cell with the number of its
// shape, and then its values. A shape is a list of names, which is stored once for all the records
// that have it.
pub type Heap {
  cells: Cells = Cells.new(),
  pub texts: Texts = Texts.new(),
  shapes: Set<List<TextId>> = Set(),
  // The shapes of some recent records, since those of a batch tend to be alike.
  guesses: [u32; guess_count] = [0; guess_count],
}

pub fn Heap.new() -> Heap { Heap {} }

pub inline fn Heap.store(edit self, value: Value) -> Word {
  match value {
    :nothing => words.nothing
    :bool(truth) => words.bool(truth)
    :int(number) => words.int(number)
    :text(text) => Word { tag: :text, bits: @texts.intern(text) }
    :list(items) => Word { tag: :list, bits: @store_list(items) }
    :record(fields) => Word { tag: :record, bits: @store_record(fields) }
  }
}

fn Heap.store_list(edit self, items: [Value]) -> Size {
  list = @allocate(items.size, header: items.size)
  for at, item in items { @cells.set(list + 1 + at, @store(item)) }
  list
}

fn Heap.store_record(edit self, fields: [(Text, Value)]) -> Size {
  record = @allocate(fields.size, header: @shape_of(fields))
  for at, (_, field) in fields { @cells.set(record + 1 + at, @store(field)) }
  record
}

pub fn Heap.list_of(edit self, items: [Word]) -> Word {
  list = @allocate(items.size, header: items.size)
  for at, item in items { @cells.set(list + 1 + at, item) }
  Word { tag: :list, bits: list }
}

// Reserves cells that are side by side, before anything that's nested in them is stored.
inline fn Heap.allocate(edit self, count: Size, header: Int) -> Size {
  address = @cells.grow_by(1 + count)
  @cells.set(address, words.int(header))
  address
}

inline fn Heap.shape_of(edit self, fields: [(Text, Value)]) -> u32 {
  slot = (fields.size * 5 + (fields.last()?.0.size else 0)) % guess_count
  if not @has_shape(fields, @guesses[slot]) { @guesses[slot] = @find_shape(fields) }
  @guesses[slot]
}

inline fn Heap.has_shape(self, fields: [(Text, Value)], shape: u32) -> Bool {
  if shape >= @shapes.size { return false }
  names = @shapes.key_at(shape)
  names.size == fields.size and names.size.all_below(at => @texts.is_equal(names[at], fields[at].0))
}

fn Heap.find_shape(edit self, fields: [(Text, Value)]) -> u32 {
  names = fields.map(((name, _)) => @texts.intern(name))
  if @shapes.position(names) is some(known) { return u32(known) }
  @shapes.put(names)
  u32(@shapes.size - 1)
}

// allow(may-not-terminate): a word only refers to cells that `store` made for the parts of one Value.
pub fn Heap.load(self, word: Word) -> Value {
  match word.tag {
    :placeholder => panic("a placeholder never leaves the registers")
    :nothing => :nothing
    :bool => :bool(word.bits != 0)
    :int => :int(word.bits)
    :text => :text(@texts.get(word.bits))
    :list => :list(@load_items(word.bits))
    :record => {
      var fields = List<(Text, Value)>()
      for at, name in @shapes.key_at(@shape(word.bits)) {
        fields.push((@texts.get(name), @load(@part(word.bits, at))))
      }

      :record(fields)
    }
  }
}

pub fn Heap.load_items(self, list: Int) -> List<Value> {
  List.filled_by(@size_of(list), at => @load(@part(list, at)))
}

pub inline fn Heap.size_of(self, list: Int) -> Int { @cells.get_count(list) }

pub inline fn Heap.shape(self, record: Int) -> Int { @cells.get_count(record) }

// Returns an item of the list at that address, or a value of the record.
pub inline fn Heap.part(self, address: Int, at: Int) -> Word { @cells.get(address + 1 + at) }

// Where the records of one shape have a field. `at` is -1 if they don't.
pub data FieldHint { shape: Int = -1, at: Int = -1 }

// Returns `nothing` if the record has no such field. Each hint is for one name.
pub inline fn Heap.field(self, record: Int, name: TextId, edit known: FieldHint) -> Word {
  @cells.prefetch_after(record)
  shape = @shape(record)
  if shape != known.shape { known = @find_field(shape, name) }
  if known.at < 0 { words.nothing } else { @part(record, known.at) }
}

fn Heap.find_field(self, shape: Int, name: TextId) -> FieldHint {
  hint.no_inline()
  FieldHint { shape, at: @shapes.key_at(shape).find(name) else -1 }
}
