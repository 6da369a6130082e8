import ./helpers { filtered }

// Each mail ends with a line that would lose a space if it were rewrapped.
test "a patch keeps its lines where only one of Tracker and Extent finds it" {
  above = each(
    "> @@ -1 +1 @@\n> -red\n\n@@ -1 +1 @@\n\n> +",
    "> -- \n> @@ -1 +1 @@\n\nWhy?\n\n> +",
    "> @@ -1 +1 @@\n> ```\n> ```\n> ",
    "> @@ -1 +1 @@\n>> Why?\n> +",
  )

  expect filtered("{above}It is.  So it is.") == "{above}It is.  So it is."
}

test "only Tracker makes a mark in a patch's context text" {
  expect filtered("> @@ -1 +1 @@\n>> Why?\n>  > so") == "> @@ -1 +1 @@\n>> Why?\n>> so"
}
