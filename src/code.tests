import ./helpers { committee, filtered, parse_all }

test "lines of code are told from prose" {
  expect is_code_line(each("    return 0", "\tx", "int main() \{", "f(a);", "total = 0", "// why"))
  expect is_code_line(
    each("$ make", "SQL> select 1", "ann@home:~$ ls", "a   b", "=====", "--- a/b")
  )
  expect not is_code_line(
    each("It works.  It is slow;", " so if x = 1", "<ann@example.com> wrote:")
  )
}

test "commands, queries and logs are code as a whole" {
  expect is_code_run(
    parse_all(
      each(
        "git clone https://example.com/bridge.git\ncd bridge",
        "sudo apt install paint and brushes\nsudo reboot",
        "SELECT name, colour FROM bridges\nWHERE built ORDER BY name;",
        "2027-01-06 The paint ran out.\n2027-01-06 Work has stopped.",
      )
    )
  )
}

test "prose may mention code" {
  expect not is_code_run(
    parse_all(
      each(
        "Run paint_all() in /usr/local/bin/bridge\nfirst.",
        "i think it was in 1999 that we last\npainted it, but it's hard to say",
        "I came.\nI saw.",
      )
    )
  )
}

test "short commands, verse and the lines around code keep their breaks" {
  mail = each(
    "from collections import defaultdict\nimport os",
    "Roses are red and violets are blue,\nSugar is sweet and so are you.",
    "from committee.bridges.painting import schedule\ndef main(arguments):\n    pass",
    "  File \"x.py\", line 1\nValueError: invalid literal for int() with base 10: {"'x' ".repeat(9)}",
  )

  expect filtered(mail) == mail
}

test "a block of imports keeps its lines" {
  mail = """
    import sys
    from contextlib import contextmanager, nullcontext
    from enum import IntEnum, auto
    """
  expect filtered(mail) == mail
}

test "commands and queries keep their lines, though a word ends in .* or /..." {
  mail = each(
    """
      rm -rf /var/backups/nightly/production/databases/old
      cp /var/lib/app/data.* /var/backups/nightly/
      """,
    """
      > cd /home/build/projects/bridge-painter/services/api-gateway
      > go test ./internal/...
      """,
    """
      SELECT o.* FROM orders o -- only those that are still open
      WHERE o.closed_at IS NULL AND o.total > 100
      ORDER BY o.created_at;
      """,
    "make clean all install check\nrm build.*",
  )

  expect filtered(mail) == mail
}

test "a full stop inside stars still ends a sentence of prose" {
  start = "> The committee met on Tuesday and agreed on one thing: *paint it"
  expect filtered("{start} green.*\nworks for me") == "{start}\n> green.*\nworks for me"
  expect filtered("We agreed on one thing\nwhich was to *paint it green.*")
    == "We agreed on one thing which was to *paint it green.*"
}
