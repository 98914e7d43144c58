import ./samples { Few }

type ListWidth = Int where 60 <= it <= 100

test "a row is measured as it's drawn, whatever cells it has" (
  cells: [(Few, Bool); 4],
  count: Few,
  words: [Few; 20],
  list_width: ListWidth,
) {
  beside = cells.first_items(count).map(((width, is_fixed)) => {
    if is_fixed { Cell { text: "#", width } } else { Cell { text: "#".repeat(width) } }
  })

  text = words.map(size => "x".repeat(size)).join(" ")
  row = TextRow { before: copy beside[..1], text, after: copy beside[1..] }
  var session = ui.Session.new((list_width, 250))
  frame = session.render((edit provider) => with ui.View = edit provider {
    _ = ui.list("rows", 1, 0, _ => row.show(styles.plain))
  })

  drawn = frame.text().lines().map(line => Text(line.replace("#", "").trim()))
  expect drawn.filter(line => not line.is_empty()) == row.lines(list_width)
}
