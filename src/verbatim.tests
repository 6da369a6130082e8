import server/scenarios
import ./helpers { cut_off, filtered, parse_all }
import ./main { expect_output }

// Returns a letter for each line of the paragraphs: V if it's verbatim, and w if it may be wrapped.
fn verdicts(paragraphs: [Str]) -> Text {
  var finder = Finder.new(), letters = List<Text>()
  for paragraph in paragraphs {
    is_verbatim = finder.find(parse_all(paragraph))
    letters.push(is_verbatim.map(each => if each { "V" } else { "w" }).join(""))
  }

  letters.join(" ")
}

test "a list lasts until its paragraph ends or the speaker changes" {
  marker = each("-", "*", "1.", "(a)")
  expect verdicts(["We need:\n{marker} paint, and\nbrushes", "That is all."]) == "wVV w"
  expect verdicts(["> {marker} paint\nWe have some."]) == "Vw"
}

test "a signature lasts through blank lines, until the speaker changes" {
  expect verdicts(["> Bye.\n> {each("--", "-- ")}\n> ann\n> - a", "> a motto", "Hello."])
    == "wVVV V w"
}

test "a sign-off begins a signature" {
  expect verdicts(["See you.\nBest regards,\nann\nchair of the committee", "A postscript."])
    == "wVVV w"
  expect verdicts(["it is the\nbest\nwe have"]) == "www"
}

test "a name and address need no introduction" {
  expect verdicts(["Ann Lee\nChair of the Bridge Committee, Acme Inc.\n+1 555 0100"]) == "VVV"
  expect verdicts(["THIS MESSAGE IS MEANT ONLY FOR\nTHE PERSON IT NAMES."]) == "ww"
}

test "headers and trailers are verbatim" {
  expect verdicts(["From: ann\nSubject: the bridge", "Signed-off-by: ann", "Note: it is"])
    == "VV V w"
}

test "code is verbatim, and the prose around it isn't" {
  expect verdicts(["Try this one.\n    paint(bridge)\nIt should work."]) == "wVw"
}

test "a patch lasts until prose begins" {
  expect verdicts(["@@ -1 +1 @@\n It was.\n- red.", " It is.\n+Green.", "That's all."])
    == "VVV VV w"
}

test "a symbol or a number that prose happens to begin with makes no list" {
  expect verdicts(["It is green\n— or so they say. It is\n1.5 miles long."]) == "www"
  expect verdicts(["\"Paint it,\" said the\n20 members.\n\"Why?\" said the other\n30."]) == "wwww"
}

test "a patch carries on below a comment, but not once its speaker has gone back to prose" {
  expect verdicts(["> @@ -1 +1 @@", "Why?", ">  It is.", "> That's all.", "Good.", ">  So it is."])
    == "V w V w w w"
}

test "short lines below a sentence are a signature, unless they're one more sentence" {
  expect verdicts(["It is\ngreen.\nAnn", "It is green.\nSo is\nthe door."]) == "wwV www"
  expect verdicts(["It is green.\nSo is the door.\nAnn Lee\nAcme Inc."]) == "wwVV"
}

test "a stray doesn't end a signature" {
  expect filtered("> -- \n{cut_off}\npainted\n> green, as the motto says\n> and so it was")
    == "> -- \n{cut_off} painted\n> green, as the motto says\n> and so it was"
}

test "a name stays on its own line below a full one" {
  signature = each("Ann", "-Ann", "Thanks again,\nAnn", "Sent from my phone")
  mail = "I think we should go ahead with painting it next Tuesday.\n{signature}"
  expect filtered(mail) == mail
}

test "headers, a signature and a sign-off are left, and the prose between is rewrapped"
    with scenarios {
  headers =
    "> From: Ann Lee <ann@example.com>\n> Subject: the colour of the new bridge at Oxford\n>"
  signature = """
    > --\u{20}
    > Ann Lee, chair of the bridge committee
    >
    > paint early and paint often, as we say

    """
  sign_off = "Best regards,\nBob, who looks after all the brushes"
  mail = """
    {headers}
    > The bridge is green now and the river is low.
    {signature}
    I will come and look at it on Monday.
    {sign_off}

    """
  expect_output("--width 30", mail, """
    {headers}
    > The bridge is green now and
    > the river is low.
    {signature}
    I will come and look at it on
    Monday.
    {sign_off}
    """)
}
