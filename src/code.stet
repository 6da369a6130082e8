// Recognizes code, tables and other pasted text that has no fence around it.
import ./lines { Line }
import ./words

const prompts: List<Text> = ["$", "#", "%"]
const code_starts: List<Text> = ["//", "/*", "*/", "#!", "#include", "#define", "</"]
const code_ends: List<Text> = ["\{", "}", ");", "];", "\\"]
const assignments: List<Text> = ["=", ":=", "+=", "-="]
const punctuation = ascii_set("\"'()*.,:;?!")

// A longer word weighs no more than this, so that one link doesn't turn prose into code.
const max_word_weight = 12

// Whether the line shows by itself that it isn't prose.
pub fn is_code_line(text: [u8]) -> Bool {
  trimmed = text.trim()
  words.is_indented(text)
    or words.is_only_symbols(trimmed)
    or has_columns(trimmed)
    or is_prompt(words.first(trimmed))
    or trimmed.starts_with("---")
    or code_starts.any(start => trimmed.starts_with(start))
    or code_ends.any(end => trimmed.ends_with(end))
    or (trimmed.words().get(1) is some(second) and assignments.any(sign => second == sign.bytes))
}

// Two spaces aren't enough, since many people type them after a sentence.
fn has_columns(text: [u8]) -> Bool {
  text.has('\t') or text.contains("   ") or text.contains(" | ")
}

// This covers `mysql>` and `user@host:~$`, and also the initials that some people quote with.
fn is_prompt(word: [u8]) -> Bool {
  prompts.any(prompt => word == prompt.bytes)
    or (word.ends_with(">") and not word.has('<'))
    or (word.ends_with("$") and word.has('@'))
}

// Whether a run of lines that could each be prose is code or a log, taken together. It takes
// less to show that if the run touches a line of code.
pub fn is_code_run(run: [Line], touches_code: Bool = false) -> Bool {
  first = words.first(run[0].text)
  starts_alike = run.size > 1 and run.all(line => words.first(line.text) == first)
  if starts_alike and is_technical(first) { return true }

  var technical = 0, total = 0
  for line in run {
    for word in line.text.words() {
      if words.ends_sentence(word) and not words.is_only_symbols(word) and not is_pattern(word) {
        return false
      }

      weight = min(word.size, max_word_weight)
      total += weight
      if is_technical(word) { technical += weight }
    }
  }

  if touches_code and (technical > 0 or words.opening(first) is :lower_case) { return true }
  repeats_keywords(run)
    or 4 * technical >= total
    or run[run.size - 1].text.trim_end().ends_with(";")
}

// Whether the word ends as `data.*` and `./...` do, perhaps inside quotation marks or brackets.
pub fn is_pattern(word: [u8]) -> Bool {
  bare = word.trim_end_chars(ascii_set("\"')]"))
  bare.ends_with(".*") or bare.ends_with("/...")
}

// Whether most of the lines begin with the same word as another, as statements do.
fn repeats_keywords(run: [Line]) -> Bool {
  keywords = run.map(line => copy words.first(line.text)).sorted()
  2 * keywords.chunks_by(keyword => keyword).count(same => same.size == 1) < run.size
}

// Whether the word is an operator, an option, a path or the like, and not a word or a number.
fn is_technical(word: [u8]) -> Bool {
  bare = word.trim_chars(punctuation)
  is_number = bare.all(byte => byte.is_digit() or byte is ',' | '.')
  is_plain = bare.all(byte => byte >= 128 or byte.is_letter() or byte is '\'' | '-')
  not is_number and (not is_plain or bare.starts_with("-") or word.contains("()"))
}
