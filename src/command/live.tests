// A live session, as the teacher sees it. src/session.tests tries each of its commands.
import server/scenarios { becomes_true, run_command, start_command, write_file }
import ../main { box, homeward_class, with_tool }

test "a live session answers each line, and carries on after a mistake" with scenarios {
  with_tool(() => {
    result = run_command("book class -l", input: "twirl\nheads lead right\n:beats 32\n")
    expect result.exit_code == 0
    expect result.stdout.split_text("\n> \n").list()[1..].map(reply => "{reply}") == [
      "Not done: the book has no figure called 'twirl'\n",
      run_command(`book class -a "heads lead right"`).stdout,
      run_command(`book class -a "heads lead right" -b 32`).stdout,
      "",
    ]
  })
}

test "a live session keeps time" with scenarios {
  typed = "heads square thru\n:strain 16\n:count 12\n:wait 8\n:undo\n:home\n:strain none\n"
  expected = """
    Formation: square
      .   F3v L3v .
      L4> .   .   F2<
      F4> .   .   L2<
      .   L1^ F1^ .

    Everyone is home.

    Type the figures as you call them, or :first FIGURE, :beats N, :strain N|none, :count N, :wait N, :undo, :home, :at PICTURE or :hand left|right|none.

    >
    Formation: boxes, after the left hand
      L4> F3< L3> F2<
      F4> L1< F1> L2<

    Way 1, in 22 beats
        1-6  dosado             -> boxes
       7-14  allemande left  L  -> ring
      15-22  swing              -> home

    >
    Formation: boxes, after the left hand, count 10
      L4> F3< L3> F2<
      F4> L1< F1> L2<

    Way 1, in 22 beats
      11-16  dosado             -> boxes
      17-24  allemande left  L  -> ring
      25-32  swing              -> home

    >
    Formation: boxes, after the left hand, count 12
      L4> F3< L3> F2<
      F4> L1< F1> L2<

    No way home fits the music. Try waiting 8 beats.

    >
    Formation: boxes, after the left hand, count 20
      L4> F3< L3> F2<
      F4> L1< F1> L2<

    Way 1, in 28 beats
      21-26  dosado             -> boxes
      27-32  dosado             -> boxes
      33-40  allemande left  L  -> ring
      41-48  swing              -> home

    >
    Formation: boxes, after the left hand, count 12
      L4> F3< L3> F2<
      F4> L1< F1> L2<

    No way home fits the music. Try waiting 8 beats.

    >
    Formation: square, count 0
      .   F3v L3v .
      L4> .   .   F2<
      F4> .   .   L2<
      .   L1^ F1^ .

    Everyone is home.

    >
    Formation: square
      .   F3v L3v .
      L4> .   .   F2<
      F4> .   .   L2<
      .   L1^ F1^ .

    Everyone is home.

    >

    """
  with_tool(() => {
    write_file("class", homeward_class)
    screen = run_command("book class --live -n 1", input: typed).stdout
    expect screen.replace("\n> \n", "\n>\n") == expected
  })
}

test "a live session takes a chosen figure for one answer" with scenarios {
  typed = "allemande left\n:first dosado\n:first grand square\n:undo\n"
  expected = """
    Formation: boxes
      L4> F3< L3> F2<
      F4> L1< F1> L2<

    Way 1, in 22 beats
        1-6  dosado             -> boxes
       7-14  allemande left  L  -> ring
      15-22  swing              -> home

    Type the figures as you call them, or :first FIGURE, :beats N, :strain N|none, :count N, :wait N, :undo, :home, :at PICTURE or :hand left|right|none.

    >
    Formation: ring, after the left hand
      .   F3> L3< .
      L4v .   .   F2v
      F4^ .   .   L2^
      .   L1> F1< .

    Way 1, in 8 beats
      1-8  swing    -> home

    >
    Formation: ring, after the left hand
      .   F3> L3< .
      L4v .   .   F2v
      F4^ .   .   L2^
      .   L1> F1< .

    Way 1, in 14 beats
       1-6  dosado    -> ring
      7-14  swing     -> home

    >
    Not done: the book has no figure called 'grand square'

    >
    Formation: boxes
      L4> F3< L3> F2<
      F4> L1< F1> L2<

    Way 1, in 16 beats
       1-8  allemande left  L  -> ring
      9-16  swing              -> home

    >

    """
  with_tool(() => {
    write_file("class", homeward_class)
    question = `book class --after "heads square thru, dosado" --first dosado --live -n 1`
    result = run_command(question, input: typed)
    expect result.exit_code == 0 and result.stdout.replace("\n> \n", "\n>\n") == expected
  })
}

test "a typed figure that the class doesn't know still frees a hand" with scenarios {
  with_tool(() => {
    write_file("class", "allemande left\nswing")
    stuck = run_command("book class {box} --last-hand left").stdout
    result = run_command("book class -l", input: "heads square thru\ndosado\n:beats 1025\n:undo\n")
    expect result.stdout.split_text("\n> \n").list()[1..].map(reply => "{reply}") == [
      stuck,
      run_command("book class {box}").stdout,
      "Not done: a phrase has from 1 to 1024 beats\n",
      stuck,
      "",
    ]
  })
}

// Types the pieces into a session whose input stays open. After each, the screen has to show the
// reply to every whole line so far, and then the prompt.
fn expect_prompt_replies(pieces: [Text]) {
  with_tool(() => {
    live = start_command("book class -l")
    var typed = ""
    for piece in pieces {
      live.type_text(piece)
      typed.add(piece)
      whole_lines = typed[..(typed.find_last('\n') else -1) + 1]
      expected = run_command("book class -l", input: whole_lines).stdout.trim_suffix("\n")
      expect expected.count("\n> ") == whole_lines.count("\n") + 1
      expect becomes_true(1s, () => live.stdout() == expected)
    }

    live.close_input()
    expect live.wait_for_exit(1s) == 0
    expect live.stdout() == run_command("book class -l", input: typed).stdout
  })
}

test "each reply comes before the session waits, wherever the typing pauses" with scenarios {
  typed = "circle left\n\nx\r\n:undo\n:home"
  pause = each(0..typed.size)
  expect_prompt_replies(["", typed[..pause], typed[pause..]])
}

test "each reply comes before the session waits, even if they fill several batches" with scenarios {
  expect_prompt_replies(["heads lead right\n" + ":beats 64\n".repeat(50) + ":be", "ats 32\n"])
}

test "a live session keeps its place through a phrase and through bad numbers" with scenarios {
  typed = """
    :undo
    :at L4> F3< L3> F2< / F4> L1< F1> L2<
    :hand left
    :beats 28
    :strain 0
    :count 1025
    :wait x
    :beats

    :undo

    """
  expected = """
    Formation: square
      .   F3v L3v .
      L4> .   .   F2<
      F4> .   .   L2<
      .   L1^ F1^ .

    Everyone is home.

    Type the figures as you call them, or :first FIGURE, :beats N, :strain N|none, :count N, :wait N, :undo, :home, :at PICTURE or :hand left|right|none.

    >
    Not done: there's nothing to undo

    >
    Formation: boxes
      L4> F3< L3> F2<
      F4> L1< F1> L2<

    Way 1, in 16 beats
       1-8  allemande left  L  -> ring
      9-16  swing              -> home

    >
    Formation: boxes, after the left hand
      L4> F3< L3> F2<
      F4> L1< F1> L2<

    Way 1, in 22 beats
        1-6  dosado             -> boxes
       7-14  allemande left  L  -> ring
      15-22  swing              -> home

    >
    Formation: boxes, after the left hand
      L4> F3< L3> F2<
      F4> L1< F1> L2<

    Way 1, in 28 beats
        1-6  dosado             -> boxes
       7-14  allemande left  L  -> ring
      15-20  dosado             -> ring
      21-28  swing              -> home

    >
    Not done: a strain has from 1 to 64 beats

    >
    Not done: the count can be set from 0 to 1024 beats

    >
    Not done: a wait has from 1 to 1024 beats

    >
    Not done: a phrase has from 1 to 1024 beats

    >
    Formation: boxes, after the left hand
      L4> F3< L3> F2<
      F4> L1< F1> L2<

    Way 1, in 22 beats
        1-6  dosado             -> boxes
       7-14  allemande left  L  -> ring
      15-22  swing              -> home

    >
    Formation: boxes
      L4> F3< L3> F2<
      F4> L1< F1> L2<

    Way 1, in 16 beats
       1-8  allemande left  L  -> ring
      9-16  swing              -> home

    >

    """
  with_tool(() => {
    write_file("class", homeward_class)
    result = run_command("book class --live -n 1", input: typed)
    expect result.exit_code == 0 and result.stdout.replace("\n> \n", "\n>\n") == expected
  })
}
