import ./samples

fn picture(text: Str) -> Picture { Picture.parse(text.split('/').list()) }

test "a picture is drawn as it was read" {
  text = ".  av bv ./c> .  .  d</e> .  .  f</.  g^ h^ ."
  expect samples.rows(picture(text)).join("/") == text
}

test "margins and trailing periods make no difference to a picture" {
  expect picture(". . / . v v v v . / . ^ ^ ^ ^ / .") == picture("v v v v / ^ ^ ^ ^")
}

test "gaps and facings make one picture differ from another" {
  lines = picture("v v v v / ^ ^ ^ ^")
  expect picture("v v . v v / ^ ^ . ^ ^") != lines
  expect picture("v v v v / ^ ^ ^ v") != lines
}

test "a quarter turn moves the dancers and their facings clockwise" {
  expect samples.turned(picture("av bv cv d> / e^ f^ g^ h<"))
    == picture("e> a< / f> b< / g> c< / h^ dv")
}

test "four quarter turns change nothing" (gaps: [Bool; 8], facings: [Facing; 8]) {
  var text = ""
  for i in 0..8 {
    text.add("{if gaps[i] { ". " } else { "" }}{i}{facings[i].arrow} ")
    if i % 3 == 2 { text.add("/") }
  }

  var drawn = picture(text)
  for _ in 0..4 { drawn = samples.turned(drawn) }
  expect drawn == picture(text)
}

test "a bad picture is refused" {
  expect picture("v v v v / ^ ^ ^") fails PictureError.wrong_count(7)
  expect picture("v v v v v / ^ ^ ^ ^") fails PictureError.wrong_count(9)
  expect picture("") fails PictureError.wrong_count(0)
  expect picture("v v v é / ^ ^ ^ ^") fails PictureError.no_arrow("é")
}
