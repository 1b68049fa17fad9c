import system { FakeLog, FakeStdout }

test "the demo prints its answers" {
  var stdout = FakeStdout.new()
  code = with Console = edit stdout, Log = FakeLog.new() { main() }
  expect code == 0
  expect stdout.out.utf8_lossy().lines() == [
    "10 - 2 * 7 = -4",
    "300001 nodes took 36 rounds",
    "the line ends at minute 320000",
    "as it is, stages end: 59999 at 180000, 60000 at 200003, 99999 at 320000",
    "with the late part on time, stages end: 59999 at 180000, 60000 at 180003, 99999 at 300000",
    "and with a slow first stage, stages end: 59999 at 180007, 60000 at 180010, 99999 at 300007",
    "after calling off a delay, stages end: 59999 at 180007, 60000 at 180010, 99999 at 300007",
    "and after undoing one, stages end: 59999 at 180007, 60000 at 180010, 99999 at 300007",
    "<body><h1></h1><ul><li><a></a></li></ul><p></p></body>",
    "<body><h1></h1><ol><li><a></a></li></ol><hr></hr></body>",
  ]
}

test "the late part is still late once its update is called off" {
  (tree, stages) = assembly_line()
  plan = Plan.new(tree.shape)
  var line = LiveTree.new(MaxPlus {}, plan, tree.labels, id: 1)
  expect line.value(stages[99_999].end) == :finite(320_000)

  line.start_update([(stages[60_000].part, :plus(120_000))])
  line.run_round()
  line.call_off()
  line.update([(stages[0].end, :plus(10))])
  ends = [59_999, 60_000, 99_999].map(stage => line.value(stages[stage].end))
  expect ends == [:finite(180_007), :finite(200_003), :finite(320_000)]
}

test "a tag that's listed twice has its old label back once the update is called off" {
  tags: List<Text> = ["body", "h1", "ul", "li", "a", "p"]
  (tree, nodes) = Tree<Text>.from_parents(tags, [none, 0, 0, 2, 3, 0])
  plan = Plan.new(tree.shape)
  var page = LiveTree.new(Markup {}, plan, tree.labels, id: 1)
  page.start_update([(nodes[2], "dl"), (nodes[2], "ol")])
  page.run_round()
  page.call_off()
  expect page.label(nodes[2]) == "ul"

  page.update([(nodes[5], "hr")])
  expect page.value(nodes[0]) == "<body><h1></h1><ul><li><a></a></li></ul><hr></hr></body>"
}
