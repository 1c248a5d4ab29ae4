// Stores a large batch of values, on several cores.
//
// Each core lays out some of them in a draft, while it only reads the heap. Then the drafts are
// copied in, one after another, and their gaps are filled.

part of heap

// How many values go in a draft, and how many drafts are made at once.
const draft_size = 256
const drafts_at_once = 64

// Its positions and addresses count from its own first cell.
type Draft {
  cells: List<i32> = [],
  // A word for each value, or none if the value was left for `store`.
  roots: List<Word?> = [],
  // The gaps for words that are wide or will move.
  links: List<(Size, Word)> = [],
  // The gaps for lists and records that are yet to be laid out.
  nested: List<(Size, read Value)> = [],
  // The gaps for values that the heap has no text or shape for.
  leftovers: List<(Size, read Value)> = [],
}

// Stores each value, and calls `stored` with its position and its word, in order.
pub inline fn Heap.store_all(edit self, values: [Value], stored: fn(Int, Word)) {
  // These aren't worth a thread, and they show the drafts what shapes to expect.
  var done = min(values.size, draft_size)
  for at, value in values[..done] { stored(at, @store(value)) }

  while done < values.size {
    invariant @keeps_texts(old self) and done <= values.size

    group = values[done..].first_items(draft_size * drafts_at_once)
    for draft in take parallel.map(group.chunks(draft_size).list(), few => Draft.of(few, self)) {
      base = @copy_in(draft)
      for root in draft.roots {
        value = values[done]
        stored(done, if root is some(word) { moved(word, base) } else { @store(value) })
        done += 1
      }
    }
  }
}

// Returns the address of the draft's first cell.
fn Heap.copy_in(edit self, draft: Draft) -> Size {
  base = @cells.extend_narrow(draft.cells)
  for (at, word) in draft.links { @cells.set(base + at, moved(word, base)) }
  for n, (at, value) in draft.leftovers {
    if draft.leftovers.get(n + prefetch_lead) is some((_, :text(later))) { @texts.prefetch(later) }
    @cells.set(base + at, @store(value))
  }

  base
}

fn moved(word: Word, base: Size) -> Word {
  if word.tag is :list | :record { Word { ..word, bits: word.bits + base } } else { word }
}

fn Draft.of(values: [Value], heap: Heap) -> Draft {
  from values

  var draft = Draft {}
  draft.roots.reserve(values.size)
  for value in values { draft.roots.push(draft.lay_out(value, heap)) }
  while draft.nested.pop() is some((at, value)) {
    match draft.lay_out(value, heap) {
      some(word) => draft.links.push((at, word))
      none => draft.leftovers.push((at, value))
    }
  }

  draft
}

// Returns none if the heap has no text or shape for the value.
inline fn Draft.lay_out(edit self, value: read Value, heap: Heap) -> Word? {
  from value

  address = @cells.size
  match value {
    :nothing => words.nothing
    :bool(truth) => words.bool(truth)
    :int(number) => words.int(number)
    :text(text) => Word { tag: :text, bits: heap.texts.find(text) else return none }
    :list(items) => {
      @add(words.int(items.size))
      for item in items { @add_part(item, heap) }
      Word { tag: :list, bits: address }
    }
    :record(fields) => {
      shape = heap.guesses[guess_slot(fields)]
      if not heap.has_shape(fields, shape) { return none }
      @add(words.int(shape))
      for (_, field) in fields { @add_part(field, heap) }
      Word { tag: :record, bits: address }
    }
  }
}

inline fn Draft.add_part(edit self, value: read Value, heap: Heap) {
  from value

  match value {
    :nothing => @add(words.nothing)
    :bool(truth) => @add(words.bool(truth))
    :int(number) => @add(words.int(number))
    :text(text) => if heap.texts.find(text) is some(id) {
      @add(Word { tag: :text, bits: id })
    } else {
      @leftovers.push((@add_gap(), value))
    }
    :list(_) | :record(_) => @nested.push((@add_gap(), value))
  }
}

inline fn Draft.add(edit self, word: Word) {
  if word.narrow() is some(cell) { @cells.push(cell) } else { @links.push((@add_gap(), word)) }
}

inline fn Draft.add_gap(edit self) -> Size {
  @cells.push(0)
  @cells.size - 1
}
