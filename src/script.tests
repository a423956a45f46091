import ./samples { part, scene }

test "a script has its scenes' parts in order, each in its scene's setting" {
  script = Script.of([
    scene("1", "Yalı", [part("a", 3), part("b", 9)]),
    scene("1A", "Vapur", [part("c", 1)]),
  ])
  expect script.length() == 13
  expect script.parts.map(found => "{found.scene} {found.id} {found.content.setting.location}")
    == ["1 a YALI", "1 b YALI", "1A c VAPUR"]
}

test "a scene's number and a part's id are each used once" {
  first = scene("1", "Yalı", [part("a", 3)])
  expect Script.of([first, scene("1", "Vapur", [part("b", 1)])]) fails :repeated_scene("1")
  expect Script.of([first, scene("2", "Vapur", [part("a", 1)])]) fails :repeated_part("a")
}

test "a script has 0 to 2,000 parts" {
  parts = List.filled_by(2001, i => part("p{i}", 1))
  expect Script.of([]).length() == 0
  expect Script.of([scene("1", "Yalı", parts[..2000])]).length() == 2000
  expect Script.of([scene("1", "Yalı", parts)]) fails :too_many_parts
}
