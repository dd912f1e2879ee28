// Lemmas about correcting.

part of correcting

// A loose note that doesn't match is still loose when it's read again.
pub proof fn settled_reads_back(reread: Record, record: Record) {
  require reread.text == record.text, is_permutation(reread.glyphs, record.glyphs)
  require every note in record.loose_notes {
    meaning.of_record(reread).has_note(note.at, note.body)
  }

  claim if is_settled(record) {
    every note in record.loose_notes { reread.loose_notes.has(note) }
  }

  prove every glyph in meaning.of_record(reread).glyphs {
    meaning.of_record(record).glyphs.has(glyph)
  }
}
