// Ten bytes in pieces of four: two pieces and parity on a, b and c, and a short one on c and d.
fn sample() -> Layout {
  Layout(Shape { size: 10, piece_size: 4 }, [Group(0, ["a", "b", "c"]), Group(2, ["c", "d"])])
}

fn working(names: [DriveName]) -> Set<DriveName> { Set.of(names) }

test "a video is lost only when one group loses two pieces" {
  expect sample().health(working(["a", "b", "c", "d", "spare"])) == :protected
  expect sample().health(working(["a", "b", "d"])) == :degraded
  expect sample().health(working(["b", "c"])) == :degraded
  expect sample().health(working(["c", "d"])) == :lost
  expect sample().health(working([])) == :lost
}

test "each drive is charged for the real size of its pieces" {
  expect sample().usage().entry_list().map(entry => "{entry.key}={entry.value}")
    == ["a=4", "b=4", "c=6", "d=2"]
}

expect [0, 1, 2].map(index => sample().find_group(index)) == [0, 0, 1]
