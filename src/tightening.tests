import ./helpers { filtered }

fn filtered_tight(mail: Str, width: Int = 72) -> Text { filtered(mail, width, is_tight: true) }

test "code loses its space, unless it begins with another" {
  code = each("\treturn 0", "| a | b |", ":-)")
  expect filtered_tight("> > {code}") == ">>{code}"

  indented = each("    return 0", "   > x", "  | x = 1", " | a | b |")
  expect filtered_tight("> > {indented}") == ">> {indented}"
}

test "the first space after the marks isn't indentation, even in another's tight quote" {
  expect filtered_tight(">```\n>a:\n> b:\n>  c:\n>```") == ">```\n>a:\n>b:\n>  c:\n>```"
}

test "blank and unquoted lines are printed as ever" {
  mail = each(">", ">>   ", "> \t", "  ", "  a", ">From Ann")
  expect filtered_tight(mail) == mail
}

test "a line keeps its space if its text would otherwise read as a mark" {
  code = each("  > x", "  >>> print(x)", " | A -> 1", " : x", " |")
  expect filtered_tight("> {code}\n> Why?") == "> {code}\n>Why?"
}

test "a mark that the reader will know for the writer's own needs a space only if indented" {
  (bar, printed) = each(("| A -> 1", ">| A -> 1"), (" | A -> 1", ">  | A -> 1"))
  expect filtered_tight("> let f = function\n> {bar}") == ">let f = function\n{printed}"
  expect filtered_tight("> ```\n> >>> a\n>   > b\n> ```") == ">```\n>>>> a\n>   > b\n>```"
}

test "a quoted From keeps its space, if nothing else shows it to be a quote" {
  mail = each("> From Monday on.", "> From\u{a0}Monday on.\nYes.", "Yes.\n> From Monday on.")
  expect filtered_tight("> Why?\n>\n{mail}\n\n> When?") == ">Why?\n>\n{mail}\n\n>When?"
  expect filtered_tight("> From Ann.\n> From Bob.") == "> From Ann.\n>From Bob."
  expect filtered_tight("> ```\n>\n> From Ann.\n```\n> ```") == ">```\n>\n> From Ann.\n```\n>```"
  expect filtered_tight("> ```\n>\n> From Ann.\n> >") == ">```\n>\n> From Ann.\n>>"
}

test "any other From loses its space" {
  mail = each("> From Ann.\n> Why?", "> Why?\n> From Ann.", ">> From Ann.", "> From: Ann", "> From")
  expect filtered_tight(mail) == mail.replace("> ", ">")
}

test "a From that keeps its space still fits the width" {
  expect filtered_tight("> From Monday on.", 17) == "> From Monday on."
  expect filtered_tight("> From Monday on.", 16) == ">From Monday\n>on."
  expect filtered_tight("> From Monday on. Why?", 16) == ">From Monday on.\n>Why?"
}

test "a patch keeps only its context's spaces, even where it carries on below a comment" {
  expect filtered_tight("> @@ -1 +1 @@\n>  red\n\nWhy?\n\n>  green\n> +blue")
    == ">@@ -1 +1 @@\n>  red\n\nWhy?\n\n>  green\n>+blue"
}

test "a quote in a patch's context keeps its space, as the lines around it do" {
  expect filtered_tight("> @@ -1 +1 @@\n>  red\n\nWhy?\n\n>  green\n>  blue\n>  > so\n>\n>  grey")
    == ">@@ -1 +1 @@\n>  red\n\nWhy?\n\n>  green\n>  blue\n>  > so\n>\n>  grey"
}

test "each hunk's first line loses its space" {
  expect filtered_tight("> @@ -1 +1 @@\n>\n>  red\n> @@ -9 +9 @@\n>  > so")
    == ">@@ -1 +1 @@\n>\n>  red\n>@@ -9 +9 @@\n>  > so"
}
