fn remarks_for(source: Str) -> List<Text> {
  check(source).map(each => "{each.line}: {each.message}")
}

test "the sample gets each kind of remark" {
  expect remarks_for(sample) == [
    "2: limit is never used",
    "3: spare is never used",
    "4: this function captures total, from line 1",
    "4: this function captures step, from line 2",
    "4: this function needs show from outside",
    "4: this calls the function on line 9",
    "6: spare is already declared in this scope, on line 3",
    "7: this calls the function on line 4",
    "8: this function captures total, from line 1",
    "8: this function needs show from outside",
    "9: missing isn't declared",
    "9: this function captures total, from line 1",
    "9: this function needs print from outside",
    "9: print isn't declared",
    "10: this calls the function on line 2",
  ]
}

test "a function can't be declared twice" {
  expect remarks_for("fn f() \{}\nfn f() \{}")
    == ["1: f is never used", "2: f is already declared in this scope, on line 1"]
}

test "unbalanced braces are a syntax error" {
  expect check(each("\{", "}", "fn f(")) fails scan.ParseError { .. }
}

test "a name doesn't end at a digit or an accent" {
  expect remarks_for("let x1; x2") == ["1: x2 isn't declared", "1: x1 is never used"]
  expect remarks_for("let größe; let grün; größe + grün") == []
}

test "a call may have a space before its arguments" {
  expect remarks_for("fn f() \{} f ()") == ["1: this calls the function on line 1"]
}

test "neither the spelling of names and numbers nor the spacing changes a remark" {
  stem = each("x", "_", "é", "名", "let", "fn") + each("", "0", "e\u{301}")
  (one, other) = each(("a", "b"), ("1", "2"), ("_", "__"), ("ä", "ö"))
  (a, b, number) = (stem + one, stem + other, each("1", "0x1f", "1e5"))
  source = "fn {a}~(~{a}~,~{b}~)~\{~{a}~+~{number}~}\n{a}~(~)\n{b}\n;"
  expect remarks_for(source.replace("~", each("", " ", "\t ")))
    == ["1: {b} is never used", "2: this calls the function on line 1", "3: {b} isn't declared"]
}

test "a number can't be declared" {
  expect check(each("let 1x", "fn 2() \{}", "fn f(3) \{}")) fails scan.ParseError { .. }
}
