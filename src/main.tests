// These tests run the real main on a simulated machine.
import server/scenarios { CommandResult, becomes_true, run_command, start_command }

fn with_tool(scene: fn()) {
  scenarios.run(
    main,
    autostart: false,
    files: [("good", "ok = OK\n"), ("bad", "no key\nok = OK\nkey")],
    scene,
  )
}

fn lines(texts: [Str]) -> Text { texts.join("\n") + "\n" }

// For memory.tests, this runs all of the program but its command line, and says if it reported.
pub fn translate_stdin(has_markup: Bool) -> Bool {
  var reporter = Reporter { source: "-" }
  _ = translate(none, Config { has_markup }, edit reporter)
  reporter.has_reported
}

// Input, output and exit codes.

test "a catalog comes from a file or standard input" with scenarios {
  with_tool(() => {
    expected = CommandResult { stdout: "ok = [ÖĶ~~]\n" }
    expect run_command("good") == expected
    expect run_command("", input: "ok = OK\n") == expected
    expect run_command("-", input: "ok = OK\n") == expected
  })
}

test "line breaks, byte order marks, comments, blanks and escapes are kept" with scenarios {
  escapes = `\{\}\#\\\n\t\u0053`
  input = "\u{FEFF}a = 1\r\n\n  # a \{note\r\tb.c-d\t=\tOK \n\u{FEFF}e={escapes}"
  stdout = "\u{FEFF}a = [1~]\r\n\n  # a \{note\r\tb.c-d\t=\t[ÖĶ ~~~]\n\u{FEFF}e=[{escapes}~~~~~~~]"
  with_tool(() => {
    expect run_command("", input: input) == CommandResult { stdout }
  })
}

test "a missing file or a wrong command line exits with 2" with scenarios {
  with_tool(() => {
    expect run_command("x")
      == CommandResult { exit_code: 2, stderr: "pseudoloc: \"x\": no such file or folder\n" }
    expect run_command("good bad").exit_code == 2
    expect run_command("--help").stdout.contains("usage")
  })
}

test "output and reports don't wait for the end of the input" with scenarios {
  with_tool(() => {
    process = start_command("")
    process.type_text("=\nok = O")
    expect becomes_true(1s, () => process.stdout() == "=\nok = [Ö")
    expect becomes_true(1s, () => process.stderr() == "-:1:1: expected a key\n")
    process.close_input()
    expect process.wait_for_exit(1s) == 1
  })
}

test "a reader that goes away ends the tool with 141" with scenarios {
  with_tool(() => {
    process = start_command("good")
    process.close_output()
    expect process.wait_for_exit(1m) == 141
  })
}

test "problems that were found are still reported if the output is lost" with scenarios {
  with_tool(() => {
    process = start_command("bad")
    process.close_output()
    expect process.wait_for_exit(1m) == 141
    expect process.stderr() == "bad:1:4: expected '=' after the key\n"
  })
}

// Reports.

test "malformed lines are reported, and the whole catalog is still written" with scenarios {
  with_tool(() => {
    expect run_command("bad") == CommandResult {
      exit_code: 1,
      stdout: "no key\nok = [ÖĶ~~]\nkey",
      stderr: "bad:1:4: expected '=' after the key\nbad:3:4: expected '=' after the key\n",
    }

    expect run_command("", input: "=").stderr == "-:1:1: expected a key\n"
  })
}

test "mistakes in choices and styles are reported" with scenarios {
  input = lines([
    `a = Hi {n, xselectordinal, other {x}}`,
    `b = {g, select, male {He}} won`,
    `c = {g, select, =1 {a} other {b}}`,
    `d = {n, plural, one {a} offset:1 other {b}}`,
    `e = {d, date, {y}} ago`,
    `due = Due {d, date, MMM d`,
    `ok = OK #`,
  ])
  stdout = lines([
    `a = [Ĥî {n, xselectordinal, other {x}}`,
    `b = [{g, select, male {Ĥé~~}} won`,
    `c = [{g, select, =1 {a} other {b}}`,
    `d = [{n, plural, one {å~} offset:1 other {b}}`,
    `e = [{d, date, {y}} ago`,
    `due = [Ðûé {d, date, MMM d`,
    `ok = [ÖĶ #~~~~]`,
  ])
  stderr = lines([
    `-:1:12: expected plural, select, selectordinal, number, date or time`,
    `-:2:5: this choice has no 'other' branch`,
    `-:3:17: expected a name as the selector`,
    `-:4:25: expected zero, one, two, few, many, other or =N`,
    `-:5:15: a style can't hold '{' or '\'`,
    `-:6:11: this '{' is never closed`,
  ])
  with_tool(() => {
    expect run_command("", input: input) == CommandResult { exit_code: 1, stdout, stderr }
  })
}

test "a missing comma or other branch is worded for the kind of choice" with scenarios {
  input = lines([
    `a = {n, plural other {x}}`,
    `b = {n, selectordinal other {x}}`,
    `c = {n, plural, one {x}}`,
    `d = {n, selectordinal, one {x}}`,
  ])
  stdout = lines([
    `a = [{n, plural other {x}}`,
    `b = [{n, selectordinal other {x}}`,
    `c = [{n, plural, one {ẋ~}}`,
    `d = [{n, selectordinal, one {ẋ~}}`,
  ])
  stderr = lines([
    "-:1:16: expected ',' after 'plural'",
    "-:2:23: expected ',' after the choice's kind",
    "-:3:5: this plural has no 'other' branch",
    "-:4:5: this choice has no 'other' branch",
  ])
  with_tool(() => {
    expect run_command("", input: input) == CommandResult { exit_code: 1, stdout, stderr }
  })
}

test "a bad offset, a stray colon and a misplaced offset are told apart" with scenarios {
  input = lines([
    `a = {n, plural, offset: 1 other {x}}`,
    `b = {n, plural, other: {x}}`,
    `c = {g, select, offset:1 other {x}}`,
    `d = {g, select, offset {x} other {}}`,
  ])
  stdout = lines([
    `a = [{n, plural, offset: 1 other {x}}`,
    `b = [{n, plural, other: {x}}`,
    `c = [{g, select, offset:1 other {x}}`,
    `d = [{g, select, offset {ẋ~} other {}}]`,
  ])
  stderr = lines([
    "-:1:17: expected digits and a blank after 'offset:'",
    `-:2:22: expected '{' after the selector`,
    "-:3:17: expected a name as the selector",
  ])
  with_tool(() => {
    expect run_command("", input: input) == CommandResult { exit_code: 1, stdout, stderr }
  })
}

test "after an extra brace a name may be taken for text, and the line is reported" with scenarios {
  input = lines([`a = {g, select, other {Hi :-} to {name}}}`, "ok = OK"])
  stdout = lines([`a = [{g, select, other {Ĥî :-~~~~~} to {ñåṁé~~~~}}}`, "ok = [ÖĶ~~]"])
  stderr = "-:1:41: this '}' closes nothing\n"
  with_tool(() => {
    expect run_command("", input: input) == CommandResult { exit_code: 1, stdout, stderr }
  })
}

// The --markup option.

test "--markup copies tags and entities" with scenarios {
  input = lines([
    `terms = <a href="{url}" title='Café > "menu'>Terms</a><br/>`,
    `cart = {n, plural, other {<b id="#{n, number}\t">#</b>&nbsp;items}}`,
  ])
  stdout = lines([
    `terms = [<a href="{url}" title='Café > "menu'>Ţéŕṁš</a><br/>~~~~~]`,
    `cart = [{n, plural, other {<b id="#{n, number}\t">#</b>&nbsp;îţéṁš~~~~~~}}]`,
  ])
  with_tool(() => {
    scenarios.write_file("shop.messages", input)
    expect run_command("--markup shop.messages") == CommandResult { stdout }
    expect run_command("", input: "k=<b>&lt;").stdout == "k=[<ƀ>&ļţ;~~~~~~~]"
  })
}

test "<Enter> is a tag, scripts and CDATA are text, and apostrophes don't quote" with scenarios {
  input = lines([
    "a = Press <Enter>",
    "b = <script>go()</script>",
    "c = <![CDATA[Hi]]>",
    `d = '{name}' %s`,
  ])
  stdout = lines([
    "a = [Þŕéšš <Enter>~~~~~~]",
    "b = [<script>ĝö()</script>~~~~]",
    "c = [<![ÇÐÅŢÅ[Ĥî]]>~~~~~~~ ~~~]",
    `d = ['{name}' %š~~~~~]`,
  ])
  with_tool(() => {
    expect run_command("--markup", input: input) == CommandResult { stdout }
  })
}

test "mistakes in tags are reported" with scenarios {
  input = lines([
    `a = Go <a href="x>here</a>`,
    `b = {n, plural, other {a <b}} c>`,
    `c = See <img alt="{g, select, other {it}}"> now`,
    `ok = "OK">`,
  ])
  stdout = lines([
    `a = [Ĝö <a href="x>here</a>`,
    `b = [{n, plural, other {å <b}} c>`,
    `c = [Šéé <img alt="{g, select, other {it}}"> now`,
    `ok = ["ÖĶ">~~~~~]`,
  ])
  stderr = lines([
    "-:1:8: this '<' is never closed",
    "-:2:26: this '<' is never closed",
    "-:3:23: a tag can't hold a choice",
  ])
  with_tool(() => {
    expect run_command("--markup", input: input) == CommandResult { exit_code: 1, stdout, stderr }
  })
}

// The --pad option.

test "--pad chooses the padding, which isn't accented, and leaves a ~ of text" with scenarios {
  input = lines([
    "# About ~5 lines",
    "save = Save",
    `welcome = Welcome back, {name}!`,
    "eta = ~5 min",
    "none =",
  ])
  stdout = lines([
    "# About ~5 lines",
    "save = [ŠåṽéWWWW]",
    `welcome = [Ŵéļçöṁé ƀåçķ, {name}!WWWWWWW WWW]`,
    "eta = [~5 ṁîñWWWWWW]",
    "none =[]",
  ])
  with_tool(() => {
    expect run_command("--pad W", input: input) == CommandResult { stdout }
    expect run_command("--pad '~'", input: "save = Save all\n")
      == CommandResult { stdout: "save = [Šåṽé åļļ~~~~~~~~]\n" }
    expect run_command("--pad - good") == CommandResult { stdout: "ok = [ÖĶ--]\n" }
  })
}

test "a pad of several bytes counts as one" with scenarios {
  input = `cart = {n, plural, one {# item} other {{g, select, other {Their}} # items}} left`
    + "\r\nhint = Choose a delivery address\r\n"
  stdout = `cart = [{n, plural, one {# îţéṁ語語語語語} `
    + `other {{g, select, other {Ţĥéîŕ語語語語語}} # îţéṁš語語語語語語語}} ļéƒţ語語語語語]`
    + "\r\nhint = [Çĥööšé å ďéļîṽéŕý åďďŕéšš語語語語語語語 語語語語語語語 語]\r\n"
  with_tool(() => {
    scenarios.write_file("shop.messages", input)
    expect run_command("--pad 語 shop.messages") == CommandResult { stdout }
  })
}

test "--pad works with --markup" with scenarios {
  input = lines([
    `terms = <a href="/~shop">Terms &amp; more</a>`,
    `cart = {n, plural, other {<b>#</b>&nbsp;items}}`,
  ])
  stdout = lines([
    `terms = [<a href="/~shop">Ţéŕṁš &amp; ṁöŕé</a>WWWWWWW WWW]`,
    `cart = [{n, plural, other {<b>#</b>&nbsp;îţéṁšWWWWWW}}]`,
  ])
  with_tool(() => {
    expect run_command("--markup --pad W", input: input) == CommandResult { stdout }
  })
}

test "a pad is escaped where it would be read as syntax" with scenarios {
  input = lines(["a = 1 <", `b = 1 <{g, select, other {}}`, "c = 12345678<"])
  stdout = lines([
    `a = [1 <\u0057WW]`,
    `b = [1 <{g, select, other {}}WWW]`,
    `c = [12345678<\u0057WWWWWW W]`,
  ])
  with_tool(() => {
    expect run_command("--markup --pad W", input: input) == CommandResult { stdout }
    expect run_command("--pad }", input: lines([`a = {n, plural, other {Hi}}!`]))
      == CommandResult { stdout: lines([`a = [{n, plural, other {Ĥî\}\}}}!\}]`]) }
  })
}

test "--pad pads the branches before a mistake" with scenarios {
  input = lines([`a = {g, select, male {He}} won`, `b = Goodbye, {name`]) + "ok = OK"
  stdout = lines([`a = [{g, select, male {Ĥé😀😀}} won`, `b = [Ĝööďƀýé, {name`]) + "ok = [ÖĶ😀😀]"
  stderr = lines(["-:1:5: this choice has no 'other' branch", `-:2:14: this '{' is never closed`])
  with_tool(() => {
    expect run_command("--pad 😀", input: input) == CommandResult { exit_code: 1, stdout, stderr }
  })
}

test "--pad refuses what isn't one code point" with scenarios {
  value = each("''", "WW", "e\u{301}", `'\n'`, "")
  with_tool(() => {
    refused = run_command("--pad {value}", input: "save = Save\n")
    expect refused.exit_code == 2 and refused.stdout == "" and refused.stderr.contains("--pad")
  })
}
