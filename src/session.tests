import ./report { Style }
import ./samples { squares }

fn beginners_session() -> Session {
  example = squares()
  home = samples.home(example)
  reporter = Reporter.new(example, Style { way_count: 1, has_pictures: false })
  Session.new(Caller.new(example, samples.beginners(example)), reporter, home)
}

test "calls add up, and can be undone a line at a time" {
  var session = beginners_session()
  at_home = session.reply("")
  in_boxes = session.reply("heads lead right")
  expect in_boxes.starts_with("Formation: boxes\n")
  expect session.reply("circle to a line, right and left thru")
    .starts_with("Formation: facing lines, after the left hand\n")
  expect session.reply(":home") == at_home
  _ = session.reply(":undo")
  expect session.reply(":undo") == in_boxes
  expect session.reply(":undo") == at_home
  expect session.reply(":undo") == "Not done: there's nothing to undo\n"
}

test "a phrase length is for one answer" {
  var session = beginners_session()
  quickest = session.reply(":at L4> F3< L3> F2< / F4> L1< F1> L2<")
  expect quickest.contains("Way 1, in 16 beats")
  expect session.reply(":beats 32").contains("Way 1, in 32 beats")
  expect session.reply("") == quickest
  expect session.reply(":hand left").contains("Way 1, in 22 beats")
  expect session.reply(":hand none") == quickest
}

test "a chosen figure is for one answer, and leaves nothing to undo" {
  var session = beginners_session()
  at_home = session.reply(":strain 16")
  in_boxes = session.reply("heads square thru")
  heading = in_boxes.cut_text("Way 1").0
  expect session.reply(":first  Pass THRU")
    .starts_with("{heading}Way 1, in 54 beats\n  11-12  pass thru ")
  expect session.reply(":first swing") == "{heading}No way home begins with 'swing'.\n"
  expect session.reply(":beats 22") == in_boxes
  _ = session.reply(":first pass thru")
  expect session.reply("") == in_boxes
  expect session.reply(":undo") == at_home
}

test "a chosen figure that isn't in the book is refused, and changes nothing" {
  var session = beginners_session()
  before = session.reply("heads square thru")
  name = each("twirl", "", "dosado, swing")
  expect session.reply(":first {name}") == "Not done: the book has no figure called '{name}'\n"
  expect session.reply("") == before
  expect session.reply(":undo").ends_with("Everyone is home.\n")
}

test "a new picture forgets the last hand, and undoing it brings the hand back" {
  var session = beginners_session()
  after_left = session.reply("heads square thru")
  expect after_left.starts_with("Formation: boxes, after the left hand\n")
  expect session.reply(":at L4> F3< L3> F2< / F4> L1< F1> L2<").starts_with("Formation: boxes\n")
  expect session.reply(":undo") == after_left
}

test "a figure without hands frees the last hand, and undoing it brings the hand back" {
  var session = beginners_session()
  free = session.reply(":at L4> F3< L3> F2< / F4> L1< F1> L2<")
  after_left = session.reply(each(":hand left", "allemande left, swing, heads square thru"))
  expect after_left.starts_with("Formation: boxes, after the left hand\n")
  expect session.reply("dosado") == free
  expect session.reply(":undo") == after_left
}

test "a line that's refused changes nothing" {
  var session = beginners_session()
  before = session.reply("heads square thru")
  line = each("pass thru, swing", ":beats 0", ":beats", ":hand both", ":at L1^", ":undo 2", ":x")
  expect session.reply(line).starts_with("Not done: ")
  expect session.reply("") == before
  expect session.reply(":undo").ends_with("Everyone is home.\n")
}

test "a bad number is refused with its limits, and changes nothing" {
  (command, outside, limits) = each(
    (":strain", each(0, 65), "a strain has from 1 to 64"),
    (":count", each(-1, 1025), "the count can be set from 0 to 1024"),
    (":wait", each(0, 1025), "a wait has from 1 to 1024"),
  )

  var session = beginners_session()
  at_first = session.reply("")
  before = session.reply(":strain 16")
  number = each("{outside}", "", "x", "1 2", "None", "9".repeat(30))
  expect session.reply("{command} {number}") == "Not done: {limits} beats\n"
  expect session.reply("") == before
  expect session.reply(":undo") == at_first
}

test "waiting frees no hand" {
  var session = beginners_session()
  _ = session.reply("heads square thru")
  _ = session.reply(":wait 6")
  expect session.reply(":strain 16")
    .starts_with("Formation: boxes, after the left hand, count 16\n")
}

type Line =
  | circle
  | circle_twice
  | circle_and_stumble
  | strain(Strain?)
  | count(SetCount)
  | wait(Wait)
  | home
  | at
  | hand
  | beats
  | first
  | undo

test "the count and the strain follow every line" (lines: [Line; 12]) {
  var session = beginners_session()
  var count = 0, strain: Strain? = none, earlier = List<(Int, Strain?)>()
  for line in lines {
    if line is not :circle_and_stumble | :beats | :first | :undo { earlier.push((count, strain)) }
    reply = session.reply(match line {
      :circle => "circle left"
      :circle_twice => "circle left, circle left"
      :circle_and_stumble => "circle left, swing"
      :strain(some(beats)) => ":strain {beats}"
      :strain(none) => ":strain none"
      :count(beats) => ":count {beats}"
      :wait(beats) => ":wait {beats}"
      :home => ":home"
      :at => ":at . F1v L1v . / L4> . . F2< / F4> . . L2< / . L3^ F3^ ."
      :hand => ":hand none"
      :beats => ":beats 32"
      :first => ":first circle left"
      :undo => ":undo"
    })

    match line {
      :circle => count += 16
      :circle_twice => count += 32
      :strain(beats) => strain = beats
      :count(beats) => count = beats
      :wait(beats) => count += beats
      :home => count = 0
      :undo => (count, strain) = earlier.pop() else continue
      :circle_and_stumble => continue
      :at | :hand | :beats | :first => {}
    }

    shown = if strain is none { "" } else { ", count {count}" }
    expect reply.starts_with("Formation: square{shown}\n")
    expect (session.floor.count, session.floor.strain) == (count, strain)
  }
}
