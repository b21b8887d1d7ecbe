import ./testing/inputs { message_passing, phone, report_for, sc }

test "outcomes are sorted by value, and the forbidden ones are marked" {
  text = report_for(`shared x = 9 thread t { write x 10 write x -1 r = read x } forbid r == 9`, "")
  expect text.starts_with(`
    Allowed outcomes: 3
       r  (graphs)
      -1         2
       9         2  <- forbidden
      10         2

    The forbidden result is ALLOWED: r == 9
    `)
}

test "a model that allows nothing gets a warning" {
  expect report_for("shared x forbid x == 0", "empty W as none-at-all")
    .starts_with("Warning: the model allows no graph at all")
}

test "each barrier gets a verdict, and each necessary one a graph without it" {
  text = report_for(message_passing, phone)
  expect text.contains(`
    Barriers, each removed alone:
      1  unnecessary  fence wmb             line 6, in thread writer
      2  unnecessary  write.release flag 1  line 7, in thread writer
      3  necessary    fence rmb             line 12, in thread reader

    Careful: an unnecessary barrier may be needed once another is gone.
    The result is still excluded if you remove barrier 2 and keep the rest.

    Without barrier 3, the model allows this graph:
    `)
  (_, some(picture)) = text.cut_text("Without barrier 3") else panic("no picture")
  expect picture.contains("fence wmb") and not picture.contains("fence rmb")
  expect picture.contains("ready = read flag, sees 1")
    and picture.contains("got = read data, sees 0")
}

test "barriers that are all unnecessary can all go" {
  expect report_for(message_passing, sc)
    .ends_with("\nThe unnecessary barriers can all go at once.\n")
}

test "no barrier is called unnecessary while the forbidden result is allowed" {
  text = report_for(message_passing.replace("fence rmb", "fence wmb"), phone)
  expect text.ends_with("The barriers aren't judged, since all of them together aren't enough.\n")
  expect not text.contains("necessary")
}
