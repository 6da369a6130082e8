// Writes quoted fences with comments in them, and compares what the filter makes of the quote
// with what it makes of the same quote alone.
import ./helpers { filtered, quoted }

type Depth = Int where 1 <= it <= 3

fn spaced(text: Str, depth: Int) -> Text { "{quoted(text, depth, is_spaced: true)}\n" }

// Each of these would change if it weren't fenced.
table Code | text: Str {
  sentence | "echo \"The backup has finished. Please check the log before you go home\""
  prompt   | ">>> a"
  bar      | "| a"
  spaced   | "a.  b."
  blank    | ""
}

table Comment | text: Str {
  question    | "Why?"
  paragraphs  | "Why?\n\nI mean, why not?"
  escaped     | ">From what I see, no."
  long        | "That is a good deal longer than it has any need to be, and I would cut it in two."
  own_fence   | "Try:\n```\n>>> b\n\n> ```\n```"
  own_patch   | "@@ -1 +1 @@\n > b\n\nSo."
}

// Only the replier's own `>From` has been through a mailbox.
fn Comment.at(self, depth: Int) -> Text {
  spaced(if depth > 0 { @text.trim_prefix(">") } else { @text }, depth)
}

table Fence | open: Str | close: Str {
  backticks | "```"     | "```"
  named     | "```sh"   | "````"
  tildes    | "~~~"     | "~~~~~"
}

const broken = """
  > The committee met on Tuesday and agreed that the new bridge should
  be
  > painted green.
  """

// A comment goes above each line of the fence that has one, and the last is its closing line.
data Listing { fence: Fence, lines: List<(Comment?, Code)>, last: Comment? }

type Listings = List<Listing> where it.size <= 3

test "a quote comes out as it would without the comments in its fences, and so do they" (
  listings: Listings,
  depth: Depth,
  replier: u8,
  is_tight: Bool,
) {
  // Each part is expected to come out as it does alone, and a fence's lines as they do together.
  var mail = "", expected = ""
  for listing in listings {
    code = [listing.fence.open] + listing.lines.map(line => line.1.text) + [listing.fence.close]
    comments = [none] + listing.lines.map(line => line.0) + [listing.last]
    alone = printed(spaced(code.join("\n"), depth), is_tight).lines()
    for at, line in code {
      if comments[at] is some(comment) {
        own = "\n{comment.at(Int(replier) % depth)}\n"
        mail += own
        expected += printed(own, is_tight)
      }

      mail += spaced(line, depth)
      expected += "{alone[at]}\n"
    }

    rest = spaced("\n{broken}\n", depth)
    mail += rest
    expected += printed(rest, is_tight)
  }

  expect printed(mail, is_tight) == expected
}

fn printed(mail: Str, is_tight: Bool) -> Text {
  if mail.is_empty() { return "" }
  "{filtered(mail, is_tight: is_tight)}\n"
}

// What comes further down, where a trimmed fence's closing line might have been.
table Sequel | text: Str {
  nothing    | ""
  bare       | "```\nmake"
  prompt     | "```\n>>> a"
  named      | "```sh\n\nmake\n```"
  tildes     | "~~~\n\n```\n\n~~~"
  deeper     | "> ```\n>\n> ```"
}

test "what's below a trimmed fence and a comment comes out as it would alone" (
  code: List<Code>,
  comment: Comment,
  sequel: Sequel,
  depth: Depth,
  replier: u8,
  is_tight: Bool,
) {
  trimmed = spaced((["```"] + code.map(line => line.text)).join("\n"), depth)
  rest = "\n{comment.at(Int(replier) % depth)}\n{spaced("{broken}\n\n{sequel.text}", depth)}"
  expect printed(trimmed + rest, is_tight) == printed(trimmed, is_tight) + printed(rest, is_tight)
}

test "a comment's own fence goes on below comments on it, or ends if it was trimmed" {
  rest = each("> >>> b\n> ```\n\n", "")
  mail = ">> ```\n>> a\n>\n> ```\n> b\n\nWhy?\n\n{rest}>> >>> a\n>> ```"
  expect filtered(mail) == mail
}

test "a later comment has a fence of its own, even if it touches the quote" {
  mail = "> ```\n\nWhy?\n\n> >>> a\nTry:\n```\n>>> b\n```\n> >>> c\n> ```"
  expect filtered(mail) == mail
}

test "a longer fence goes on only below a comment that no shorter one follows" {
  above = "> ````\n> ```\n> a\n> ```\n\nWhy?\n\n> >>> a\n> ````"
  expect filtered(above) == above
  expect filtered("> ````\n\nWhy?\n\n> > a\n> ```\n>\n> ````").contains("\n>> a\n")
}

test "a closing line may have a comment or a blank line straight below it" {
  below = each("So.", ":-)", ">", "", "```\n> b\n```")
  mail = "> ```\n\nWhy?\n\n> >>> a\n> ```\n{below}\n\nSo."
  expect filtered(mail) == mail
}

test "whatever could be the speaker's words, straight below it, ends the fence at the comment" {
  below = each("> So.", ">> So.", ">>", "| a | b |")
  expect filtered("> ```\n\nWhy?\n\n> > a\n> ```\n{below}").contains("\n>> a\n")
}

test "a fence that's quoted with bars goes on too" {
  expect filtered("| ```\n\nWhy?\n\n| ls | wc\n| | a\n| ```")
    == "> ```\n\nWhy?\n\n> ls | wc\n> | a\n> ```"
}

test "a stray returns to fenced code below a comment" {
  command = "> grep -h \"connection refused\" /var/log/app/server.log /var/log/app/db.log"
  expect filtered("> ```\n\nWhy?\n\n{command}\n| sort -u\n> ```")
    == "> ```\n\nWhy?\n\n{command} | sort -u\n> ```"
}

const mended_quote = """
  >> The committee met on Tuesday and agreed that the new bridge should be
  >> painted green.
  """

test "a quoted fence goes on below comments on it" {
  commented = """
    > ```
    > #!/bin/sh

    Why not bash?

    > echo "The backup has finished. Please check the log before you go home"

    That is too long.

    > >>> a
    > exit 0
    > ```
    >
    """
  expect filtered("{commented}\n{quoted(broken, 1, is_spaced: true)}")
    == "{commented}\n{mended_quote}"
}

test "a quoted fence ends at a comment, if its speaker's next one has code below it" {
  trimmed = "> ```\n> make bridge\n\nWhy make?\n"
  next = ">\n> ```\n> >>> paint(bridge)\n> ```"
  expect filtered("{trimmed}\n{quoted(broken, 1, is_spaced: true)}\n{next}")
    == "{trimmed}\n{mended_quote}\n{next}"
}
