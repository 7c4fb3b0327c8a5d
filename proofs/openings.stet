// Lemmas about a story's openings.

part of story

// An opening's size is a shorter one's, plus that of the text between their ends.
proof fn openings_grow(story: Story, limit: Limit, earlier: Int, later: Int) {
  require 0 <= earlier < later < story.sentences.size

  spec from = story.sentences[earlier].end
  spec to = story.sentences[later].end
  claim limit.size_of(story.text[..to])
    == limit.size_of(story.text[..from]) + limit.size_of(story.text[from..to])

  suffix_adds_up(story, limit, earlier, story.text[from..to])
  chars.same_chars(story.text, from, story.text[from..to])
}

proof fn suffix_adds_up(story: Story, limit: Limit, index: Int, suffix: Str) {
  require 0 <= index < story.sentences.size

  spec opening = story.text[..story.sentences[index].end]
  claim limit.size_of(opening + suffix) == limit.size_of(opening) + limit.size_of_suffix(suffix)

  chars.same_chars(story.text, 0, opening)
  sizes_add_up(limit, opening, suffix)
}

proof fn only_last_is_whole(story: Story) {
  claim every index, sentence in story.sentences {
    story.is_cut_at(sentence.end) == (index < story.sentences.size - 1)
  }
}
