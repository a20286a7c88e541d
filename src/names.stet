// What a name may be, and many names kept in one block of memory.

// For claims. A name has a first and a last character, and neither is a space of any kind.
pub spec fn is_name(text: [u8]) -> Bool {
  chars = utf8_chars(text)
  chars.size > 0 and not is_blank_char(chars[0]) and not is_blank_char(chars[chars.size - 1])
}

// A space is any character that a blank text can be made of. So is the end of an empty one.
pub fn has_space_at_an_end(text: Str) -> Bool {
  claim result == not is_name(text)

  var after_first = text, before_last = text
  _ = after_first.next_char()
  _ = before_last.next_back()
  proof utf8_chars_cut(text, before_last.size)
  text[..text.size - after_first.size].is_blank() or text[before_last.size..].is_blank()
}

// The rows that a table of accounts adds itself. No account may have either name.
pub const remainder_label = "(others)"
pub const total_label = "(all)"

pub inline fn is_table_label(name: [u8]) -> Bool { name == remainder_label or name == total_label }

pub type Names { bytes: List<u8> = [], ends: List<Size> = [] }

pub fn Names.new() -> Names { Names {} }

pub fn Names.of(texts: [Text]) -> Names {
  var names = Names {}
  for text in texts { names.push(text) }
  names
}

pub inline fn Names.size(self) -> Size { @ends.size }

pub inline fn Names.at(self, number: Size) -> [u8] {
  @bytes[if number == 0 { 0 } else { @ends[number - 1] }..@ends[number]]
}

pub fn Names.text(self, number: Size) -> Text {
  @at(number).utf8() else panic("a name was checked as it was read")
}

pub fn Names.push(edit self, name: [u8]) {
  @bytes.extend(name)
  @ends.push(@bytes.size)
}

pub fn Names.extend(edit self, more: Names) {
  for end in more.ends { @ends.push(@bytes.size + end) }
  @bytes.extend(more.bytes)
}

// The names' numbers, in the byte order of the names.
pub fn Names.order(self) -> List<Size> {
  // Sorting numbers is quicker, so names are compared only where their first seven bytes tie.
  starts =
    List.filled_by(@size(), n => Int(@at(n).first_items(8).load_le64_padded().swap_bytes() >> 8))
  var numbers = List<Size>.filled_by(@size(), number => number), first = 0
  numbers.sort_by_int(number => starts[number])
  for end in 1..=numbers.size {
    if end < numbers.size and starts[numbers[end]] == starts[numbers[first]] { continue }
    if end - first > 1 { numbers[first..end].sort_by(number => @at(number)) }
    first = end
  }

  numbers
}

// Stands for a name. A short one's key is its size and then its bytes, so those keys are all
// different, and a longer name's is a hash with the top bit set.
pub type Key = u64

pub const max_short_size = 7

pub fn key_of(name: [u8]) -> Key {
  if name.size <= max_short_size { return short_key(name.load_le64_padded(), name.size) }
  var sum = u64(name.size) *% 0xd6e8_feb8_6659_fd93
  for at in 0..name.size - 8 by 8 { sum = mix(sum ^ name.load_le64(at)) }
  mix(sum ^ name.load_le64(name.size - 8)) | 1 << 63
}

// The key of the name that's the first `size` bytes of `word`.
pub inline fn short_key(word: u64, size: Size) -> Key {
  require size <= max_short_size

  (word.swap_bytes() >> 8) >> (56 - 8 * size) | u64(size) << 56
}

pub inline fn mix(word: u64) -> u64 {
  (word *% 0x9e37_79b9_7f4a_7c15) ^ word.mul_high(0x9e37_79b9_7f4a_7c15)
}

// Different names, and a hash table that finds their numbers. A slot is 0, or a number plus 1.
pub type Index { pub readonly names: Names, keys: List<Key>, slots: List<u32> }

pub fn Index.new(expected_size: Size) -> Index {
  Index { names: Names {}, keys: [], slots: List.filled(2 << expected_size.bit_width(), u32(0)) }
}

pub fn Index.into_names(take self) -> Names { take @names }

// No name may be there twice.
pub fn Index.of(names: Names) -> Index {
  var index = Index.new(names.size())
  for number in 0..names.size() { _ = index.add(names.at(number)) }
  index
}

// The slot that has `name`, or else the empty one where it belongs.
inline fn Index.slot_of(self, name: [u8], key: Key) -> Size {
  last = @slots.size - 1
  var slot = Int(mix(key) >> 24) & last
  while @slots[slot] != 0 {
    number = @slots[slot] - 1
    if @keys[number] == key and (name.size <= max_short_size or @names.at(number) == name) { break }
    slot = (slot + 1) & last
  }

  slot
}

pub inline fn Index.find(self, name: [u8], key: Key) -> u32? {
  @slots[@slot_of(name, key)].checked_sub(1)
}

// Returns the name's number, which is the next one if it's new.
pub fn Index.add(edit self, name: [u8]) -> Size {
  key = key_of(name)
  slot = @slot_of(name, key)
  if @slots[slot] != 0 { return @slots[slot] - 1 }
  @names.push(name)
  @keys.push(key)
  @slots[slot] = u32(@keys.size)
  if 2 * @keys.size > @slots.size {
    @slots = List.filled(4 * @slots.size, u32(0))
    for number in 0..@keys.size {
      free = @slot_of(@names.at(number), @keys[number])
      @slots[free] = u32(number + 1)
    }
  }

  @keys.size - 1
}
