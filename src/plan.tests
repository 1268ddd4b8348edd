test "a plan's actions are read in order, past comments and blank lines" {
  text =
    "# trouble\n1s cut a B B\n\n1s restore all  # at once\r\n1500ms isolate E\n2s reconnect\n1m end"
  expect parse(text) == Plan {
    steps: [
      Step { at: 1s, action: :cut([0, 1]) },
      Step { at: 1s, action: :restore([0, 1, 2, 3, 4]) },
      Step { at: 1.5s, action: :isolate([4]) },
      Step { at: 2s, action: :reconnect },
    ],
    end: 1m,
  }
}

expect parse("") == Plan { steps: [], end: 3s }
expect parse("2.5s cut A").end == 5.5s

expect parse("2s warn c A c\n2s warn all").steps.map(step => step.action)
  == [:warn([2, 0]), :warn(everyone)]

expect parse("soon cut A") fails BadLine { number: 1, mistake: :bad_time }
expect parse("-1s cut A") fails BadLine { number: 1, mistake: :bad_time }
expect parse("2s cut A\n\n1s end") fails BadLine { number: 3, mistake: :out_of_order }
expect parse("1s") fails BadLine { number: 1, mistake: :bad_action }
expect parse("1s cut") fails BadLine { number: 1, mistake: :bad_nodes }
expect parse("1s warn") fails BadLine { number: 1, mistake: :bad_nodes }
expect parse("1s cut A F") fails BadLine { number: 1, mistake: :bad_nodes }
expect parse("1s reconnect A") fails BadLine { number: 1, mistake: :extra_words }
expect parse("1s end\n2s cut A") fails BadLine { number: 2, mistake: :after_end }

test "any text is refused or gives steps in order" (lines: List<(u8, Text)>) {
  text = lines.map(((seconds, rest)) => "{seconds}s cut A {rest}").join("\n")
  plan = parse(text) catch _ { return }
  expect (plan.steps.map(step => step.at) + [plan.end]).is_sorted()
}
