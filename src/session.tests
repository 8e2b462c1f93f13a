import ./report { Style }
import ./samples { squares }

fn beginners_session() -> Session {
  example = squares()
  home = Floor { position: example.home, last_hand: none }
  reporter = Reporter.new(example, Style { way_count: 1, has_pictures: false })
  Session.new(Caller.new(example, samples.beginners(example)), reporter, home)
}

test "calls add up, and can be undone a line at a time" {
  var session = beginners_session()
  at_home = session.reply("")
  in_boxes = session.reply("heads lead right")
  expect in_boxes.starts_with("Formation: boxes\n")
  expect session.reply("circle to a line, right and left thru")
    .starts_with("Formation: facing lines, after the left hand\n")
  expect session.reply(":home") == at_home
  _ = session.reply(":undo")
  expect session.reply(":undo") == in_boxes
  expect session.reply(":undo") == at_home
  expect session.reply(":undo") == "Not done: there's nothing to undo\n"
}

test "a phrase length is for one answer" {
  var session = beginners_session()
  quickest = session.reply(":at L4> F3< L3> F2< / F4> L1< F1> L2<")
  expect quickest.contains("Way 1, in 16 beats")
  expect session.reply(":beats 32").contains("Way 1, in 32 beats")
  expect session.reply("") == quickest
  expect session.reply(":hand left").contains("Way 1, in 22 beats")
  expect session.reply(":hand none") == quickest
}

test "a new picture forgets the last hand, and undoing it brings the hand back" {
  var session = beginners_session()
  after_left = session.reply("heads square thru")
  expect after_left.starts_with("Formation: boxes, after the left hand\n")
  expect session.reply(":at L4> F3< L3> F2< / F4> L1< F1> L2<").starts_with("Formation: boxes\n")
  expect session.reply(":undo") == after_left
}

test "a figure without hands frees the last hand, and undoing it brings the hand back" {
  var session = beginners_session()
  free = session.reply(":at L4> F3< L3> F2< / F4> L1< F1> L2<")
  after_left = session.reply(each(":hand left", "allemande left, swing, heads square thru"))
  expect after_left.starts_with("Formation: boxes, after the left hand\n")
  expect session.reply("dosado") == free
  expect session.reply(":undo") == after_left
}

test "a line that's refused changes nothing" {
  var session = beginners_session()
  before = session.reply("heads square thru")
  line = each("pass thru, swing", ":beats 0", ":beats", ":hand both", ":at L1^", ":undo 2", ":x")
  expect session.reply(line).starts_with("Not done: ")
  expect session.reply("") == before
  expect session.reply(":undo").ends_with("Everyone is home.\n")
}
