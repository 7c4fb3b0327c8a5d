// Why a title can be looked up by its last ASCII letters and digits, as other entries are, and
// why the lookup finds just the desk's titles.

part of titles

pub proof fn match_ends_alike(title: Str, size: Int, text: Str, end: Int, start: Int) {
  require 0 <= size <= title.size, 0 <= end <= text.size
  require start_of(title, size, text, end) == start
  require not chars.is_ascii_in_word(text.get(start - 1) else ' ')
    or (size > 0 and not chars.is_ascii_in_word(text.get(start) else ' '))

  spec tail = words.last_size(title, size)
  claim words.last_size(text, end) == tail
  claim every index in end - tail..end {
    text[index].lower_ascii() == title[index - end + size].lower_ascii()
  }

  if size > 0 and chars.is_ascii_in_word(title[size - 1]) {
    match_ends_alike(title, size - 1, text, end - 1, start)
  }
}

pub proof fn ascii_matches(title: Str, size: Int, text: Str, end: Int) {
  require 0 <= size <= title.size, size <= end <= text.size
  require every index in end - size..end {
    text[index] < 0x80 and text[index].lower_ascii() == title[index - end + size].lower_ascii()
  }

  claim start_of(title, size, text, end) == end - size

  if size > 0 { ascii_matches(title, size - 1, text, end - 1) }
}

pub proof fn finds_every_title(text: Str, lexicon: Lexicon, end: Size) {
  require text.size <= Size.max_items()
  claim ends_in_title(text, end, lexicon) == any title: Text {
    lexicon.knows(:title, title)
      and has_last_word(text, end, title)
      and (last_joint(text, end, title) is not some(joint) or any first: Text {
        lexicon.knows(:title, first) and spells_title(first, text, joint)
      })
  }

  if text.is_boundary(end) {
    prove every title: Text {
      if last_joint(text, end, title) is some(joint) {
        lexicon.lists(:title, text, joint) == any first: Text {
          lexicon.knows(:title, first) and spells_title(first, text, joint)
        }
      }
    }
  }
}
