// Ways to get text that's safe to print.

part of sheet

pub proof fn printable_is_safe(text: Str) {
  require is_printable(text), text.size <= Size.max_items()
  decreases text.size
  claim is_safe(text)

  if text.size > 0 { printable_is_safe(text[1..]) }
}

pub proof fn part_is_safe(text: Str, start: Int, end: Int) {
  require is_safe(text), text.slice(start, end) is not none
  claim is_safe(text[start..end])

  halves_are_safe(text[..end], start)
}

proof fn halves_are_safe(text: Str, cut: Int) {
  require is_safe(text), text.is_boundary(cut)
  claim is_safe(text[..cut]) and is_safe(text[cut..])

  utf8_chars_cut(text, cut)
  prove text.char_list() == text[..cut].char_list() + text[cut..].char_list()
}
