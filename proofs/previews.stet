// Lemmas that take a preview's definition, which goes byte by byte, over a whole run at once.

part of previews

proof fn visible_run_is_kept(text: Str, stretches: [Stretch], start: Int, end: Int) {
  require 0 <= start <= end <= text.size, every at in start..end { not covers(stretches, at) }
  claim previewed_start(text, stretches, end)
    == previewed_start(text, stretches, start) + text.bytes[start..end]

  if start < end { visible_run_is_kept(text, stretches, start, end - 1) }
}

proof fn hidden_run_is_one_block(text: Str, stretches: [Stretch], start: Int, end: Int) {
  require 0 <= start < end <= text.size, every at in start..end { covers(stretches, at) }
  require not covers(stretches, start - 1)
  claim previewed_start(text, stretches, end)
    == previewed_start(text, stretches, start) + block.bytes

  if start + 1 < end { hidden_run_is_one_block(text, stretches, start, end - 1) }
}
