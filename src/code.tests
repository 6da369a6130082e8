import ./helpers { parse_all }

test "lines of code are told from prose" {
  expect is_code_line(each("    return 0", "\tx", "int main() \{", "f(a);", "total = 0", "// why"))
  expect is_code_line(
    each("$ make", "SQL> select 1", "ann@home:~$ ls", "a   b", "=====", "--- a/b")
  )
  expect not is_code_line(
    each("It works.  It is slow;", " so if x = 1", "<ann@example.com> wrote:")
  )
}

test "commands, queries and logs are code as a whole" {
  expect is_code_run(
    parse_all(
      each(
        "git clone https://example.com/bridge.git\ncd bridge",
        "sudo apt install paint and brushes\nsudo reboot",
        "SELECT name, colour FROM bridges\nWHERE built ORDER BY name;",
        "2027-01-06 The paint ran out.\n2027-01-06 Work has stopped.",
      )
    )
  )
}

test "prose may mention code" {
  expect not is_code_run(
    parse_all(
      each(
        "Run paint_all() in /usr/local/bin/bridge\nfirst.",
        "i think it was in 1999 that we last\npainted it, but it's hard to say",
        "I came.\nI saw.",
      )
    )
  )
}
