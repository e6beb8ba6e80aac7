// Why a padded name fills its field, and reads back without the padding.
part of columns

proof fn padding_is_trimmed(text: [u8], width: Int) {
  require layout.is_trim(text), text.size <= width <= Size.max_items()

  spec padded = text.pad_end(width, ' ')
  claim padded.size == width and layout.is_printable(padded) and padded.trim_end() == text

  each_byte_is_a_character(text)
}

proof fn each_byte_is_a_character(text: [u8]) {
  require layout.is_printable(text)
  claim text.char_count() == text.size
}
