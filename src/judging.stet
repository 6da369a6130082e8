// Gives each line its verdict in one round of mending. The suspects show whether the paragraph is
// damaged, and each movable line is then decided in turn, by its ruling or else by its wording.
import ./clues
import ./lines { Line }
import ./lists
import ./moves
import ./patches
import ./verbatim
import ./verdicts { Verdict, moved }
import ./words

// The lines as they stand, and the mail program whose breaks are being undone.
type Round {
  lines: [Line],
  depth: Size,  // Where it left its fragments.
  width: Int,
  is_paragraph_item: List<Bool>,
}

// What the next line would join: the nearest line above that stays, with the strays below that.
type Host { has_strays: Bool = false, has_patch_line: Bool = false }

fn Host.of(line: Line) -> Host { Host { has_patch_line: patches.is_patch_line(line) } }

fn Host.after(self, line: Line, verdict: Verdict) -> Host {
  if verdict is not :moved(_) { return Host.of(line) }
  Host { has_strays: true, has_patch_line: @has_patch_line or patches.is_patch_line(line) }
}

// Says, for each line, whether it could be a fragment at this depth of the line above it, and
// whether it's taken for one.
pub fn judge(lines: [Line], depth: Size, width: Int) -> List<Verdict> {
  claim result.size == lines.size

  // Nothing is mended below 30 columns.
  claim every verdict in result { width >= 30 or verdict is :immovable }

  // A movable line's first word, after a space, would have taken the line above it past the width.
  claim every at in 0..lines.size {
    if result[at] is not :immovable {
      at > 0 and lines[at - 1].columns() + 1 + words.columns(words.first(lines[at].text)) > width
    }
  }

  // It comes after a deeper line, or after a stray.
  claim every at in 1..lines.size {
    if result[at] is not :immovable {
      lines[at].depth == depth and (lines[at - 1].depth > depth or result[at - 1] is :moved(_))
    }
  }

  // A list, code or a signature stays with its speaker.
  claim every at in 1..lines.size {
    result[at] is :immovable or not moves.is_plainly_own(lines, at)
  }

  // A remark never joins a line of a patch, even by way of other strays.
  claim moves.spares_remarks(lines, moved(result))

  // A kept line stays, and a joined one moves if it's movable.
  claim every at in 0..lines.size {
    match lines[at].ruling {
      some(:keep) => result[at] is not :moved(_)
      some(:join) => result[at] is not :left(_)
      none => true
    }
  }

  var judged = List.filled(lines.size, Verdict.immovable)
  if width < clues.narrowest_width { return judged }

  round = Round { lines, depth, width, is_paragraph_item: lists.find_paragraph_items(lines) }
  is_suspect = round.find_suspects()
  damage = clues.find_damage(lines, is_suspect, width)
  var host = Host {}
  for at in 1..lines.size {
    invariant lines.is_empty()
      or host.has_patch_line == moves.reaches_patch(lines, moved(judged), at - 1)

    host = host.after(lines[at - 1], judged[at - 1])
    if round.is_movable(at, host, is_suspect[at]) {
      judged[at] = if is_stray(lines, at, host, damage) { :moved(width) } else { :left(width) }
    }
  }

  judged
}

// Says which lines could show damage. Each overflows from a deeper line straight above it, and
// doesn't look verbatim.
fn Round.find_suspects(self) -> List<Bool> {
  claim result.size == @lines.size
  claim every at in 1..@lines.size { not (result[at] and moves.looks_own(@lines, at)) }

  List.filled_by(@lines.size, at => {
    at > 0 and @could_overflow(at, Host.of(@lines[at - 1])) and not @looks_verbatim(at)
  })
}

// Whether the line at this position has the round's depth, is below a deeper line or its strays,
// and has a first word that wouldn't have fit above it. A remark never overflows from a patch.
inline fn Round.could_overflow(self, at: Int, host: Host) -> Bool {
  above = @lines[at - 1]
  line = @lines[at]
  line.depth == @depth
    and (host.has_strays or above.depth > @depth)
    and above.columns_with(line) > @width
    and not (line.has_remark and host.has_patch_line)
}

fn Round.looks_verbatim(self, at: Int) -> Bool {
  @is_paragraph_item[at] or verbatim.looks_verbatim(@lines, at)
}

inline fn Round.is_movable(self, at: Int, host: Host, is_suspect: Bool) -> Bool {
  require 0 < at < @lines.size
  proved require not (is_suspect and moves.looks_own(@lines, at))

  if not @could_overflow(at, host) { return false }

  // Straight below a deeper line, asking again how this one looks could mean reading a whole
  // answer.
  looks_verbatim = if host.has_strays { @looks_verbatim(at) } else { not is_suspect }
  not is_own_text(@lines, at, looks_verbatim)
}

// Whether the line at this position is its own speaker's list, code or signature. A stray such as
// `b) too short` only looks like one, and the quote's sentence carries on below it.
fn is_own_text(lines: [Line], at: Int, looks_verbatim: Bool) -> Bool {
  require 0 < at < lines.size
  proved require looks_verbatim or not moves.looks_own(lines, at)
  claim result or not moves.is_plainly_own(lines, at)

  lines[at].is_fenced
    or lines[at].is_in_patch
    or clues.is_hard_break(lines[at - 1], lines[at])
    or (looks_verbatim and not clues.is_inside_sentence(lines, at))
}

// Whether the movable line at this position moves.
fn is_stray(lines: [Line], at: Int, host: Host, damage: clues.Damage?) -> Bool {
  match lines[at].ruling {
    some(:keep) => false
    some(:join) => true
    none if host.has_strays => clues.continues_fragment(lines, at)
    none => damage is some(found) and found.includes(lines, at)
  }
}
